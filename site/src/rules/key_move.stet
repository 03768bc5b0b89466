// Whether she may bring a key to another room.
import ./dungeon { Dungeon }
import ./keys { are_well_hidden, explorable, keys_in, most_keys_in_a_room, with_key_rooms }

// `behind` has a lock on the way to the room, which the party could then never open.
pub type Refusal = exploring | secret_room | full | behind(Int)

// Each key's room, once this lock's key has been brought to `room`.
pub fn key_rooms_after(dungeon: Dungeon, lock: Int, room: Int) -> List<Int> {
  var rooms = dungeon.key_rooms()
  rooms[lock] = room
  rooms
}

pub fn refusal(dungeon: Dungeon, lock: Int, room: Int) -> Refusal? {
  require 0 <= lock < dungeon.locks.size and room >= 0

  // It's refused just when the dungeon wouldn't take it.
  claim (result is none) == (dungeon.with_keys_in(key_rooms_after(dungeon, lock, room)) is not none)

  locks = with_key_rooms(dungeon.locks, key_rooms_after(dungeon, lock, room))
  if are_well_hidden(dungeon.layout, locks) { return none }
  if room >= dungeon.layout.rooms.size { return :secret_room }
  if keys_in(locks, room) > most_keys_in_a_room { return :full }

  // Its own door is the plainest reason, even if another comes first.
  on_the_way = dungeon.locks_before(room)
  if on_the_way.has(lock) { return :behind(lock) }
  reached = explorable(dungeon.layout, locks)
  :behind(
    on_the_way.first_where(other => not reached[locks[other].key_room])
      else panic("only a lock keeps the party from an open room")
  )
}
