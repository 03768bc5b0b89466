import random
import ./dungeon { Dials, grown }
import ./recipe { Recipe }

// These take her numbers for the rooms, which start at 1.
pub fn exit(from: Int, to: Int) -> Exit { Exit { from: from - 1, to: to - 1 } }

pub fn walk(rooms: [Int]) -> List<Deed> {
  List.filled_by(rooms.size - 1, i => :go(exit(rooms[i], rooms[i + 1])))
}

pub const find_key_a: List<Deed> = [:find_key(0)]
pub const force_lock_a: List<Deed> = [:force(0)]

pub fn through_secret_door(from: Int, to: Int) -> List<Deed> {
  [:find_door(exit(from, to)), :go(exit(from, to))]
}

// In the opening dungeon, they fetch key A and take the stairs in room 5.
pub const down_to_the_crypts = walk([1, 2, 3, 4]) + find_key_a + walk([1, 5, 10])

pub fn after(dungeon: Dungeon, deeds: [Deed]) -> Party {
  var party = Party()
  for deed in deeds {
    expect party.can(dungeon, deed)
    party.attempt(dungeon, deed)
  }

  party
}

test "a locked way is refused until its key is marked, which takes going to its room" {
  dungeon = grown(Recipe {})
  expect Party().obstacle(dungeon, exit(1, 5)) == :locked(0)
  expect not Party().can(dungeon, :find_key(0))
  expect after(dungeon, walk([1, 2, 3, 4])).obstacle(dungeon, exit(1, 5)) == :locked(0)

  party = after(dungeon, down_to_the_crypts)
  expect party.entered == [0, 1, 2, 3, 4, 9] and party.latest == 9 and party.holds_key(0)
}

test "a secret way is refused until its door is found, and a lock is refused from behind too" {
  dungeon = grown(Recipe {})
  expect after(dungeon, walk([1, 2, 3, 4])).obstacle(dungeon, exit(4, 7)) == :hidden

  party = after(dungeon, walk([1, 2, 3, 4]) + through_secret_door(4, 7) + walk([7, 6, 5]))
  expect party.can(dungeon, :go(exit(7, 4))) and party.obstacle(dungeon, exit(5, 1)) == :locked(0)
}

test "finding one end of a shortcut doesn't open the other" {
  dungeon = grown(Recipe {})
  var party = after(dungeon, walk([1, 2, 3, 4]) + force_lock_a + walk([1, 5, 6, 7]))
  party.attempt(dungeon, :find_door(exit(4, 7)))
  expect party.can(dungeon, :go(exit(4, 7))) and party.obstacle(dungeon, exit(7, 4)) == :hidden
}

test "a forced lock opens without its key, and going back changes only the latest room" {
  dungeon = grown(Recipe {})
  there = force_lock_a + walk([1, 5, 10, 9, 6])
  (party, back) = (after(dungeon, there), after(dungeon, there + walk([6, 9, 10])))
  expect party.entered == [0, 4, 9, 8, 5] and not party.holds_key(0)
  expect back == Party { ..party, latest: 9 }
}

test "progress that no party could have made is told from progress that one could" {
  dungeon = grown(Recipe {})
  made = after(dungeon, down_to_the_crypts).progress()
  expect made.is_possible(dungeon) and Progress { ..made, latest: 2 }.is_possible(dungeon)
  for latest in [23, -1] { expect not Progress { ..made, latest }.is_possible(dungeon) }

  impossible: List<Deed> = [
    :go(exit(23, 24)), :go(exit(10, 24)), :go(exit(4, 7)), :go(exit(1, 1)), :find_key(2),
    :find_key(3), :force(1), :force(-1), :find_door(exit(7, 4)), :find_door(exit(5, 6)),
  ]
  for deed in impossible {
    expect not Progress { ..made, deeds: made.deeds + [deed] }.is_possible(dungeon)
  }

  // The key is no use if it's only found afterward.
  late = walk([1, 2, 3, 4]) + walk([1, 5]) + find_key_a
  expect not Progress { deeds: late, latest: 4 }.is_possible(dungeon)
}

fn every_deed(dungeon: Dungeon, party: Party) -> List<Deed> {
  var deeds = List<Deed>()
  for way in party.entered.flat_map(room => exits_of(dungeon, room)) {
    deeds.extend([:go(way), :find_door(way)])
  }

  for i in 0..dungeon.locks.size { deeds.extend([:find_key(i), :force(i)]) }
  deeds
}

pub type Tries = Int where 0 <= it <= 80

// A party that has done this many things at random, or else all that there is to do.
pub fn wanderers(dungeon: Dungeon, tries: Tries) -> Party {
  var party = Party(), rng = random.new(dungeon.seed)
  for _ in 0..tries {
    fresh = every_deed(dungeon, party)
      .filter(deed => party.can(dungeon, deed) and not (deed is :go(way) and party.has_taken(way)))
    party.attempt(dungeon, rng.choice(fresh) else break)
  }

  party
}

// They mark every key and take every way that they can, but force nothing and find no secret.
pub fn explore_fairly(edit party: Party, dungeon: Dungeon) {
  loop {
    done = party.deeds.size
    for deed in every_deed(dungeon, party) {
      if deed is :go(_) | :find_key(_) { party.attempt(dungeon, deed) }
    }

    if party.deeds.size == done { return }
  }
}

test "wherever a party has got to, it's saved whole, and can go on to every key and open room" (
  dials: Dials,
  tries: Tries,
) {
  set_time_limit(120s)
  dungeon = grown(dials.recipe())
  var party = wanderers(dungeon, tries)
  expect replay(dungeon, party.progress()) == party

  explore_fairly(edit party, dungeon)
  for room in 0..dials.rooms { expect party.entered.has(room) }
  for lock in 0..dials.locks { expect party.holds_key(lock) }
}

test "no two ways join the same pair of rooms" (dials: Dials) {
  dungeon = grown(dials.recipe())
  for room in 0..dungeon.rooms().size {
    exits = exits_of(dungeon, room)
    expect Set.of(exits).size == exits.size
  }
}
