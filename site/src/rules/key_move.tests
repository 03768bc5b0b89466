import random
import ./dungeon { Dials, grown }
import ./party { Party, after, explore_fairly, find_key_a, walk }
import ./recipe { Recipe }

// These take a key's letter and her number for a room, which starts at 1.
pub fn lock_of(name: Str) -> Int { Int(name[0]) - 'A' }

pub fn opening_dungeon(moves: [(Str, Int)]) -> Dungeon {
  var dungeon = grown(Recipe {})
  for (name, number) in moves { dungeon = moved(dungeon, lock_of(name), number - 1) }
  dungeon
}

fn moved(dungeon: Dungeon, lock: Int, room: Int) -> Dungeon {
  expect refusal(dungeon, lock, room) is none
  dungeon.with_keys_in(key_rooms_after(dungeon, lock, room)) else panic("the move was allowed")
}

// Tries moves at random, and half of them to a room that has a key already.
pub fn shuffled(take dungeon: Dungeon, seed: u16) -> Dungeon {
  var rng = random.new(seed)
  for _ in 0..4 * dungeon.locks.size {
    (lock, other) = (rng.below(dungeon.locks.size), rng.below(dungeon.locks.size))
    room = if rng.chance(0.5) {
      dungeon.locks[other].key_room
    } else {
      rng.below(dungeon.rooms().size)
    }

    if refusal(dungeon, lock, room) is none { dungeon = moved(dungeon, lock, room) }
  }

  dungeon
}

fn rooms_that_take(dungeon: Dungeon, name: Str) -> List<Int> {
  List
    .filled_by(27, i => Int(i) + 1)
    .filter(number => refusal(dungeon, lock_of(name), number - 1) is none)
}

test "a key can't go behind its own door, even if a secret passage gets round it" {
  dungeon = opening_dungeon([])
  expect rooms_that_take(dungeon, "A") == [1, 2, 3, 4]
  for number in [5, 7, 16, 24] { expect refusal(dungeon, 0, number - 1) == :behind(0) }
  expect refusal(dungeon, 1, 15) == :behind(1)
}

test "a key can go in a room that's numbered after its lock, but not in a secret one" {
  dungeon = opening_dungeon([])
  expect rooms_that_take(dungeon, "B") == List.filled_by(24, i => Int(i) + 1).filter(n => n != 16)
  expect refusal(dungeon, 1, each(24, 25, 26)) == :secret_room
}

test "two keys can't each be behind the other's door" {
  expect refusal(opening_dungeon([("C", 16)]), 1, 23) == :behind(2)
  expect refusal(opening_dungeon([("B", 24)]), 2, 15) == :behind(1)
}

test "a room takes a second key, and not a third" {
  dungeon = opening_dungeon([("B", 4)])
  expect dungeon.key_rooms() == [3, 3, 22] and refusal(dungeon, 2, 3) == :full
  expect refusal(dungeon, 1, 3) is none
}

test "the party finds a key in its new room, and not in its old one" {
  dungeon = opening_dungeon([("A", 2)])
  expect after(dungeon, walk([1, 2]) + find_key_a + walk([1, 5])).entered == [0, 1, 4]

  deeper = opening_dungeon([("B", 19)])
  party = after(deeper, walk([1, 2, 3, 4]) + find_key_a + walk([1, 5, 10, 11, 14]))
  expect not party.can(deeper, :find_key(1)) and party.can(dungeon, :find_key(1))
}

// A plain model: the open rooms that a party gets to, by every way but the secret ones.
fn rooms_reached(dungeon: Dungeon, key_rooms: [Int]) -> Set<Int> {
  var reached = Set.of([0])
  loop {
    before = reached.size
    for link in dungeon.layout.links() {
      door = dungeon.locks.find_where(lock => link.passes(lock.floor, lock.door))
      if door is some(i) and not reached.has(key_rooms[i]) { continue }
      if reached.has(link.from) { reached.add(link.to) }
      if reached.has(link.to) { reached.add(link.from) }
    }

    if reached.size == before { return reached }
  }
}

test "a move is refused just when the room is full or a key would be out of reach" (
  dials: Dials,
  seed: u16,
) {
  set_time_limit(120s)
  dungeon = shuffled(grown(dials.recipe()), seed)
  for lock in 0..dials.locks {
    for room in 0..dungeon.rooms().size {
      var key_rooms = dungeon.key_rooms()
      key_rooms[lock] = room
      reached = rooms_reached(dungeon, key_rooms)
      match refusal(dungeon, lock, room) {
        none => expect reached.size == dials.rooms
          and key_rooms.all(it => reached.has(it) and key_rooms.count(other => other == it) <= 2)
        some(:exploring) => panic("only her work knows that")
        some(:secret_room) => expect dungeon.rooms()[room].is_secret()
        some(:full) => expect key_rooms.count(it => it == room) == 3
        some(:behind(other)) => expect not reached.has(room)
          and dungeon.locks_before(room).has(other)
          and not reached.has(key_rooms[other])
      }
    }
  }
}

test "wherever she has put the keys, the party can get them all and enter every open room" (
  dials: Dials,
  seed: u16,
) {
  set_time_limit(120s)
  var party = Party()
  explore_fairly(edit party, shuffled(grown(dials.recipe()), seed))
  expect party.entered.size == dials.rooms
  for lock in 0..dials.locks { expect party.holds_key(lock) }
}
