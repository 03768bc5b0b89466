// The party's progress through a dungeon, and what it may do next.
import json { Json }
import ./dungeon { Dungeon }
import ./link { Link }

// A way, as it's seen from one of its ends. No two ways join the same pair of rooms.
pub data Exit is Json { from: Int, to: Int }

pub fn Exit.reversed(self) -> Exit { Exit { from: @to, to: @from } }

// A key or a lock is given by the lock's position.
pub type Deed = go(Exit) | find_door(Exit) | find_key(Int) | force(Int)
pub Deed is Json

// What's saved of a party: the deeds that got it further, in order, and the latest room. It may
// come from a link, so it only counts for what `replay` makes of it.
pub data Progress is Json { deeds: List<Deed> = [], latest: Int = 0 }

pub type Party {
  // These are in the order entered, which gives the rooms their numbers on the party's map.
  pub readonly entered: List<Int> = [0],
  pub readonly latest: Int = 0,
  pub readonly deeds: List<Deed> = [],
}

pub fn Party.new() -> Party { Party {} }

pub fn Party.progress(self) -> Progress { Progress { deeds: @deeds, latest: @latest } }

// A room's position among those that they've entered.
pub fn Party.number_of(self, room: Int) -> Int? { @entered.find(room).map(i => Int(i)) }

pub fn Party.holds_key(self, lock: Int) -> Bool { @deeds.has(:find_key(lock)) }
pub fn Party.has_forced(self, lock: Int) -> Bool { @deeds.has(:force(lock)) }

pub fn Party.has_taken(self, exit: Exit) -> Bool {
  @deeds.has(:go(exit)) or @deeds.has(:go(exit.reversed()))
}

// Taking a secret way finds the door at its other end.
pub fn Party.has_found(self, exit: Exit) -> Bool {
  @deeds.has(:find_door(exit)) or @has_taken(exit)
}

fn open_way(dungeon: Dungeon, exit: Exit) -> read Link? {
  dungeon.layout.ways_in.first_where(link => link.is_between(exit.from, exit.to))
    else dungeon.layout.loops.first_where(link => link.is_between(exit.from, exit.to))
}

pub fn way_of(dungeon: Dungeon, exit: Exit) -> read Link? {
  open_way(dungeon, exit)
    else dungeon.secrets.passages.first_where(link => link.is_between(exit.from, exit.to))
}

pub fn is_secret(dungeon: Dungeon, exit: Exit) -> Bool { open_way(dungeon, exit) is none }

// Why a way can't be taken.
pub type Obstacle = no_way | hidden | locked(Int)

pub fn Party.obstacle(self, dungeon: Dungeon, exit: Exit) -> Obstacle? {
  link = way_of(dungeon, exit) else return :no_way
  if not @entered.has(exit.from) { return :no_way }
  if is_secret(dungeon, exit) and not @has_found(exit) { return :hidden }
  for i, lock in dungeon.locks {
    if link.passes(lock.floor, lock.door) and not @can_open(i) { return :locked(i) }
  }

  none
}

fn Party.can_open(self, lock: Int) -> Bool { @holds_key(lock) or @has_forced(lock) }

pub fn Party.can(self, dungeon: Dungeon, deed: Deed) -> Bool {
  match deed {
    :go(exit) => @obstacle(dungeon, exit) is none
    :find_door(exit) => @obstacle(dungeon, exit) == :hidden
    :find_key(i) =>
      dungeon.locks.get(i) is some(lock) and @entered.has(lock.key_room) and not @holds_key(i)
    :force(i) => {
      lock = dungeon.locks.get(i) else return false
      way_in = dungeon.layout.ways_in[lock.guards - 1]
      (@entered.has(way_in.from) or @entered.has(way_in.to)) and not @can_open(i)
    }
  }
}

// A deed that's refused changes nothing.
pub fn Party.attempt(edit self, dungeon: Dungeon, deed: Deed) {
  if not @can(dungeon, deed) { return }
  if deed is :go(exit) {
    if not @entered.has(exit.to) { @entered.push(exit.to) }
    @latest = exit.to

    // Going to and fro doesn't make the saved progress any longer.
    if @has_taken(exit) { return }
  }

  @deeds.push(deed)
}

// The party that has done as much of this as any party could.
pub fn replay(dungeon: Dungeon, progress: Progress) -> Party {
  var party = Party()
  for deed in progress.deeds { party.attempt(dungeon, deed) }

  // They can go back to any room by the way that they took to it.
  if party.entered.has(progress.latest) { party.latest = progress.latest }
  party
}

pub fn Progress.is_possible(self, dungeon: Dungeon) -> Bool {
  replay(dungeon, self).progress() == self
}

// Every way out of a room, including secret ones.
pub fn exits_of(dungeon: Dungeon, room: Int) -> List<Exit> {
  exits_among(dungeon.layout.ways_in, room)
    + exits_among(dungeon.layout.loops, room)
    + exits_among(dungeon.secrets.passages, room)
}

fn exits_among(links: [Link], room: Int) -> List<Exit> {
  links.filter_map(link => {
    if link.from == room { return Exit { from: room, to: link.to } }
    if link.to == room { Exit { from: room, to: link.from } } else { none }
  })
}
