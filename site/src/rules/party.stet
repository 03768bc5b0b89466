// The party's progress through a dungeon, and what it may do next.
import json { Json }
import ./dungeon { Dungeon }
import ./keys { can_explore }
import ./link { Link }

// A way, as it's seen from one of its ends. No two ways join the same pair of rooms.
pub data Exit is Json { from: Int, to: Int }

pub fn Exit.reversed(self) -> Exit { Exit { from: @to, to: @from } }

// A key or a lock is given by the lock's position.
pub type Deed = go(Exit) | find_door(Exit) | find_key(Int) | force(Int)
pub Deed is Json

// What's saved of a party: the deeds that got it further, in order, and the latest room. It may
// come from a link, so it only counts for what `replay` makes of it.
pub data Progress is Json { deeds: List<Deed> = [], latest: Int = 0 }

pub type Party {
  // These are in the order entered, which gives the rooms their numbers on the party's map.
  pub readonly entered: List<Int> = [0],
  pub readonly latest: Int = 0,
  pub readonly deeds: List<Deed> = [],
}
  claim @entered.first() == 0 and @entered.has(@latest)

pub fn Party.new() -> Party { Party {} }

pub fn Party.progress(self) -> Progress { Progress { deeds: @deeds, latest: @latest } }

// A room's position among those that they've entered.
pub fn Party.number_of(self, room: Int) -> Int? { @entered.find(room).map(i => Int(i)) }

pub fn Party.holds_key(self, lock: Int) -> Bool { @deeds.has(:find_key(lock)) }
pub fn Party.has_forced(self, lock: Int) -> Bool { @deeds.has(:force(lock)) }

pub fn Party.has_taken(self, exit: Exit) -> Bool {
  @deeds.has(:go(exit)) or @deeds.has(:go(exit.reversed()))
}

// Taking a secret way finds the door at its other end.
pub fn Party.has_found(self, exit: Exit) -> Bool {
  @deeds.has(:find_door(exit)) or @has_taken(exit)
}

fn open_way(dungeon: Dungeon, exit: Exit) -> read Link? {
  dungeon.layout.main_links.first_where(link => link.is_between(exit.from, exit.to))
    else dungeon.layout.loops.first_where(link => link.is_between(exit.from, exit.to))
}

pub fn way_of(dungeon: Dungeon, exit: Exit) -> read Link? {
  open_way(dungeon, exit)
    else dungeon.secrets.passages.first_where(link => link.is_between(exit.from, exit.to))
}

pub fn is_secret(dungeon: Dungeon, exit: Exit) -> Bool { open_way(dungeon, exit) is none }

// Why a way can't be taken.
pub type Obstacle = no_way | hidden | locked(Int)

pub fn Party.obstacle(self, dungeon: Dungeon, exit: Exit) -> Obstacle? {
  link = way_of(dungeon, exit) else return :no_way
  if not @entered.has(exit.from) { return :no_way }
  if is_secret(dungeon, exit) and not @has_found(exit) { return :hidden }
  for i, lock in dungeon.locks {
    if link.passes(lock.floor, lock.door) and not @can_open(i) { return :locked(i) }
  }

  none
}

fn Party.can_open(self, lock: Int) -> Bool { @holds_key(lock) or @has_forced(lock) }

pub fn Party.can(self, dungeon: Dungeon, deed: Deed) -> Bool {
  match deed {
    :go(exit) => @obstacle(dungeon, exit) is none
    :find_door(exit) => @obstacle(dungeon, exit) == :hidden
    :find_key(i) =>
      dungeon.locks.get(i) is some(lock) and @entered.has(lock.key_room) and not @holds_key(i)
    :force(i) => {
      lock = dungeon.locks.get(i) else return false
      main_link = dungeon.layout.main_links[lock.guards - 1]
      (@entered.has(main_link.from) or @entered.has(main_link.to)) and not @can_open(i)
    }
  }
}

// Whether they hold the key of every locked door that this way steps on, or she has forced it.
spec fn may_pass_its_locks(party: Party, dungeon: Dungeon, exit: Exit) -> Bool {
  way_of(dungeon, exit) is some(link) and every i, lock in dungeon.locks {
    if link.passes(lock.floor, lock.door) {
      party.deeds.has(:find_key(i)) or party.deeds.has(:force(i))
    }
  }
}

// They came into each room by a way from one that they'd entered, got each key in a room that
// they'd entered, and have been through no lock that they couldn't open.
spec fn has_played_fair(party: Party, dungeon: Dungeon) -> Bool {
  (every room in party.entered {
    room == 0 or any deed in party.deeds { deed is :go(exit) and exit.to == room }
  })
    and every deed in party.deeds {
      match deed {
        :go(exit) => party.entered.has(exit.from)
          and party.entered.has(exit.to)
          and may_pass_its_locks(party, dungeon, exit)
        :find_key(i) => dungeon.locks.get(i) is some(lock) and party.entered.has(lock.key_room)
        else => true
      }
    }
}

pub fn Party.attempt(edit self, dungeon: Dungeon, deed: Deed) {
  claim if has_played_fair(old self, dungeon) { has_played_fair(self, dungeon) }

  // A deed that's refused changes nothing, and one that isn't is done.
  claim if not (old self).can(dungeon, deed) { identical(self, old self) }
  claim if (old self).can(dungeon, deed) {
    if deed is :go(exit) { @latest == exit.to and @has_taken(exit) } else { @deeds.has(deed) }
  }

  // Nothing else is ever marked, nothing is forgotten, and no room's number changes.
  claim @deeds == old @deeds or @deeds == old @deeds + [deed]
  claim @entered == old @entered or @entered == old @entered + [@latest]

  if not @can(dungeon, deed) { return }
  if deed is :go(exit) {
    if not @entered.has(exit.to) { @entered.push(exit.to) }
    @latest = exit.to

    // Going to and fro doesn't make the saved progress any longer.
    if @has_taken(exit) { return }
  }

  @deeds.push(deed)
}

// The party that has done as much of this as any party could.
pub fn replay(dungeon: Dungeon, progress: Progress) -> Party {
  claim has_played_fair(result, dungeon)
  claim every deed in result.deeds { progress.deeds.has(deed) }

  var party = Party()
  for deed in progress.deeds { party.attempt(dungeon, deed) }

  // They can go back to any room by the way that they took to it.
  if party.entered.has(progress.latest) { party.latest = progress.latest }
  party
}

pub fn Progress.is_possible(self, dungeon: Dungeon) -> Bool {
  replay(dungeon, self).progress() == self
}

// The main link to a locked room is refused from either end, until they have its key or she forces
// it.
pub proof fn locks_hold(dungeon: Dungeon, party: Party, lock: Int) {
  require 0 <= lock < dungeon.locks.size
    and not party.holds_key(lock)
    and not party.has_forced(lock)

  spec main_link = dungeon.layout.main_links[dungeon.locks[lock].guards - 1]
  claim not party.can(dungeon, :go(Exit { from: main_link.from, to: main_link.to }))
  claim not party.can(dungeon, :go(Exit { from: main_link.to, to: main_link.from }))
}

// A secret way is refused until they've found its door at this end, or come through it.
pub proof fn secrets_hold(dungeon: Dungeon, party: Party, exit: Exit) {
  require not dungeon.layout.links().any(link => link.is_between(exit.from, exit.to))
  claim if party.can(dungeon, :go(exit)) { party.has_found(exit) }
}

// Whether they can walk into an open room that they haven't entered, by an open way, or pick up a
// key.
spec fn can_get_further(dungeon: Dungeon, party: Party) -> Bool {
  (any link in dungeon.layout.main_links {
    exit = Exit { from: link.from, to: link.to }
    not party.entered.has(link.to)
      and not is_secret(dungeon, exit)
      and party.can(dungeon, :go(exit))
  }) or any i in 0..dungeon.locks.size { party.can(dungeon, :find_key(i)) }
}

// Whatever they've done so far, and wherever she has put the keys, they can get further for as long
// as there's an open room that they haven't entered. The rooms and keys soon run out, so they can
// enter every open room without forcing a lock or finding a secret.
pub proof fn can_always_go_on(dungeon: Dungeon, party: Party, room: Int) {
  require 0 <= room < dungeon.layout.rooms.size and not party.entered.has(room)
  claim can_get_further(dungeon, party)

  works_toward(dungeon, party, room, dungeon.layout.rooms.size)
}

// If they can't walk into this room yet, they lack a room that's fewer moves away: the one before
// it, or one that has a key.
proof fn works_toward(dungeon: Dungeon, party: Party, room: Int, moves: Int) {
  require can_explore(dungeon.layout, dungeon.locks, room, moves) and not party.entered.has(room)
  decreases moves
  claim can_get_further(dungeon, party)

  main_link = dungeon.layout.main_links[room - 1]
  if not party.entered.has(main_link.from) {
    works_toward(dungeon, party, main_link.from, moves - 1)
  } else if party.obstacle(dungeon, Exit { from: main_link.from, to: room }) is some(:locked(i))
      and not party.entered.has(dungeon.locks[i].key_room) {
    works_toward(dungeon, party, dungeon.locks[i].key_room, moves - 1)
  }
}

// Every way out of a room, including secret ones.
pub fn exits_of(dungeon: Dungeon, room: Int) -> List<Exit> {
  exits_among(dungeon.layout.main_links, room)
    + exits_among(dungeon.layout.loops, room)
    + exits_among(dungeon.secrets.passages, room)
}

fn exits_among(links: [Link], room: Int) -> List<Exit> {
  links.filter_map(link => {
    if link.from == room { return Exit { from: room, to: link.to } }
    if link.to == room { Exit { from: room, to: link.from } } else { none }
  })
}
