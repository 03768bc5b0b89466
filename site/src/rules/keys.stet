// Locks doors and hides their keys, with the proof that the keys can be reached.
import random { Rng }
import ./grid { Floor, Square }
import ./layout { Layout }

pub const most_keys_in_a_room = 2

// A locked door, on the main link to the room that it `guards`.
pub data Lock { floor: Floor, door: Square, guards: Int, key_room: Int }

// The key's room is discovered before any room whose main link crosses the door's square.
pub spec fn is_fair(layout: Layout, lock: Lock) -> Bool {
  0 <= lock.key_room <= layout.main_links.size
    and every i in 0..lock.key_room { not layout.main_links[i].passes(lock.floor, lock.door) }
}

// The door is on the first square of the corridor that leads to the room that it guards.
pub spec fn bars_its_corridor(layout: Layout, lock: Lock) -> Bool {
  main_link = layout.main_links.get(lock.guards - 1) else return false
  main_link.floor == lock.floor
    and main_link.way is :corridor(squares)
    and squares.get(1) == lock.door
}

// Locks the main link to each of the `guarded` rooms, which has to be a corridor.
pub fn hide_keys(layout: Layout, guarded: [Int], edit rng: Rng) -> List<Lock> {
  claim result.map(lock => lock.guards) == guarded
  claim every lock in result { is_fair(layout, lock) }
  claim every lock in result { bars_its_corridor(layout, lock) }

  var locks = List<Lock>()
  for guards in guarded {
    main_link = layout.main_links[guards - 1]
    :corridor(squares) = main_link.way else panic("stairs have no door")
    (floor, door) = (main_link.floor, squares[1])
    latest = layout.main_links.find_where(link => link.passes(floor, door))
      else panic("the door is on its own corridor")
    locks.push(Lock { floor, door, guards, key_room: hiding_room(layout, locks, latest, edit rng) })
  }

  locks
}

// The most appealing of the rooms up to `latest`.
fn hiding_room(layout: Layout, locks: [Lock], latest: Size, edit rng: Rng) -> Int {
  claim 0 <= result <= latest

  var best = 0, best_appeal = Int.min_value()
  for room in 0..=latest {
    rolled = appeal(layout, locks, latest, room) + rng.below(4)
    if rolled > best_appeal { (best, best_appeal) = (room, rolled) }
  }

  best
}

// A key should have a room to itself, and reward a trip down a side branch that isn't too far back.
fn appeal(layout: Layout, locks: [Lock], latest: Int, room: Int) -> Int {
  if locks.any(lock => lock.key_room == room) { return -1000 }
  if room == layout.main_links[latest].from { return -100 }
  is_dead_end = not layout.main_links.any(link => link.from == room)
  room - latest + if is_dead_end { 6 } else { 0 }
}

// The same locks, with a key in each of these rooms.
pub fn with_key_rooms(locks: [Lock], rooms: [Int]) -> List<Lock> {
  require rooms.size == locks.size
  claim result.size == locks.size
  claim every i, lock in result { lock == Lock { ..locks[i], key_room: rooms[i] } }

  List.filled_by(locks.size, i => Lock { ..locks[i], key_room: rooms[i] })
}

// Whether she may have the keys where these locks say.
pub fn are_well_hidden(layout: Layout, locks: [Lock]) -> Bool {
  claim result
    == ((every lock in locks {
      0 <= lock.key_room < layout.rooms.size
        and locks.count(other => other.key_room == lock.key_room) <= 2
    }) and nobody_gets_stuck(layout, locks))

  locks.all(lock => 0 <= lock.key_room < layout.rooms.size)
    and locks.all(lock => keys_in(locks, lock.key_room) <= most_keys_in_a_room)
    and not explorable(layout, locks).has(false)
}

pub fn keys_in(locks: [Lock], room: Int) -> Int { locks.count(lock => lock.key_room == room) }

// For each room, whether a party that sets out with no keys and finds no secrets can get there.
// Each round takes them one link further, and there can't be more of those than there are rooms.
pub fn explorable(layout: Layout, locks: [Lock]) -> List<Bool> {
  require locks.all(lock => 0 <= lock.key_room < layout.rooms.size)
  claim result.size == layout.rooms.size
  claim every room, is_reached in result {
    is_reached == can_explore(layout, locks, room, layout.rooms.size)
  }

  var reached = List.filled_by(layout.rooms.size, room => room == 0)
  for moves in 0..layout.rooms.size {
    invariant every room, is_reached in reached {
      is_reached == can_explore(layout, locks, room, moves)
    }

    reached = List.filled_by(
      reached.size,
      room => room == 0 or {
        main_link = layout.main_links[room - 1]
        reached[main_link.from]
          and locks.all(
            lock => reached[lock.key_room] or not main_link.passes(lock.floor, lock.door)
          )
      },
    )
  }

  reached
}

// Whether someone who sets out from the first room can get to `room` by at most `moves` links,
// without stepping on the square of `lock`'s door.
spec fn can_reach_without(layout: Layout, lock: Lock, room: Int, moves: Int) -> Bool {
  decreases moves

  room == 0
    or (moves > 0 and any link in layout.main_links {
      link.to == room
        and link.joins(layout.rooms)
        and not link.passes(lock.floor, lock.door)
        and can_reach_without(layout, lock, link.from, moves - 1)
    })
}

// Whether a party that sets out with no keys can get to `room`, if it can only step on a locked
// door's square once it has been to that door's key.
pub spec fn can_explore(layout: Layout, locks: [Lock], room: Int, moves: Int) -> Bool {
  decreases moves

  room == 0
    or (moves > 0 and any link in layout.main_links {
      link.to == room
        and link.joins(layout.rooms)
        and can_explore(layout, locks, link.from, moves - 1)
        and every lock in locks {
          if link.passes(lock.floor, lock.door) {
            can_explore(layout, locks, lock.key_room, moves - 1)
          }
        }
    })
}

// The brief's rule: every key can be reached without passing its own door.
pub spec fn keys_are_outside_their_doors(layout: Layout, locks: [Lock]) -> Bool {
  every lock in locks {
    can_reach_without(layout, lock, lock.key_room, layout.rooms.size)
  }
}

// That rule would still allow two keys that are each behind the other's door. This doesn't.
pub spec fn nobody_gets_stuck(layout: Layout, locks: [Lock]) -> Bool {
  every room in 0..layout.rooms.size { can_explore(layout, locks, room, layout.rooms.size) }
}

pub proof fn fair_locks_can_be_opened(layout: Layout, locks: [Lock]) {
  require every lock in locks { is_fair(layout, lock) }
  claim keys_are_outside_their_doors(layout, locks)
  claim nobody_gets_stuck(layout, locks)

  prove every lock in locks {
    can_reach_without(layout, lock, lock.key_room, layout.rooms.size)
  } by {
    reaches_rooms_before_key(layout, lock, lock.key_room, layout.rooms.size)
  }

  prove every room in 0..layout.rooms.size {
    can_explore(layout, locks, room, layout.rooms.size)
  } by {
    explores_in_order(layout, locks, room, layout.rooms.size)
  }
}

proof fn reaches_rooms_before_key(layout: Layout, lock: Lock, room: Int, moves: Int) {
  require is_fair(layout, lock) and 0 <= room <= lock.key_room and room <= moves
  decreases room
  claim can_reach_without(layout, lock, room, moves)

  if room > 0 {
    reaches_rooms_before_key(layout, lock, layout.main_links[room - 1].from, moves - 1)
  }
}

proof fn explores_in_order(layout: Layout, locks: [Lock], room: Int, moves: Int) {
  require every lock in locks { is_fair(layout, lock) }
  require 0 <= room < layout.rooms.size and room <= moves
  decreases room
  claim can_explore(layout, locks, room, moves)

  if room == 0 { return }
  main_link = layout.main_links[room - 1]
  explores_in_order(layout, locks, main_link.from, moves - 1)
  prove every lock in locks {
    if main_link.passes(lock.floor, lock.door) {
      can_explore(layout, locks, lock.key_room, moves - 1)
    }
  } by {
    explores_in_order(layout, locks, lock.key_room, moves - 1)
  }
}

// Wherever she has put the keys: if nobody gets stuck, then none is behind its own door.
pub proof fn explorable_keys_are_outside(layout: Layout, locks: [Lock]) {
  require every lock in locks { 0 <= lock.key_room < layout.rooms.size }
  require nobody_gets_stuck(layout, locks)
  claim keys_are_outside_their_doors(layout, locks)

  prove every lock in locks {
    can_reach_without(layout, lock, lock.key_room, layout.rooms.size)
  } by {
    key_comes_first(layout, locks, lock, lock.key_room, layout.rooms.size)
  }
}

// A party that gets to a room has either kept off this door, or has been to its key without it.
proof fn key_comes_first(layout: Layout, locks: [Lock], lock: Lock, room: Int, moves: Int) {
  require locks.has(lock) and can_explore(layout, locks, room, moves)
  decreases moves
  claim can_reach_without(layout, lock, room, moves)
    or can_reach_without(layout, lock, lock.key_room, moves)

  if room == 0 { return }
  main_link = layout.main_links[room - 1]
  earlier = if main_link.passes(lock.floor, lock.door) { lock.key_room } else { main_link.from }
  key_comes_first(layout, locks, lock, earlier, moves - 1)
  spare_move(layout, lock, lock.key_room, moves - 1)
}

proof fn spare_move(layout: Layout, lock: Lock, room: Int, moves: Int) {
  decreases moves
  claim if can_reach_without(layout, lock, room, moves) {
    can_reach_without(layout, lock, room, moves + 1)
  }

  if moves > 0 and layout.main_links.get(room - 1) is some(main_link) {
    spare_move(layout, lock, main_link.from, moves - 1)
  }
}
