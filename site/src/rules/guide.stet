// The words of the room key.
import ./dungeon { Dungeon }
import ./grid { Floor }
import ./key_move { Refusal }
import ./names { grid_reference, letter, room_number }
import ./party { Exit, Party, way_of }
import ./room { Room }
import ./stairs { stairs_on }
import ./story { encounter, story_of, treasure }

pub type Topic = entrance | encounter | treasure | finale | key | lock | stairs | secret
pub data Note { topic: Topic, text: Text }
pub data Entry { key position: Int, room: Room, notes: List<Note> }

pub fn Entry.heading(self) -> Text { "{room_number(@position)}. {@room.kind.title}" }

pub fn entries_on(dungeon: Dungeon, floor: Floor) -> List<Entry> {
  var entries = List<Entry>()
  for position, room in dungeon.rooms() {
    if room.floor != floor { continue }
    notes = story_notes(dungeon, position, room)
      + treasure_notes(dungeon, position, room)
      + lock_notes(dungeon, position, room)
      + stair_notes(dungeon, room)
      + secret_notes(dungeon, position)
    entries.push(Entry { position, room, notes })
  }

  entries
}

fn story_notes(dungeon: Dungeon, position: Int, room: Room) -> List<Note> {
  if position == 0 {
    return [Note { topic: :entrance, text: "The party comes in here." }]
  }

  if position == dungeon.layout.rooms.size - 1 {
    return [Note { topic: :finale, text: story_of(dungeon.seed).finale }]
  }

  [Note { topic: :encounter, text: encounter(room) else return [] }]
}

// Every branch of the plan ends in something: the finale, a key, or else treasure. Only the key
// that was first hidden there takes the treasure's place, so a room that gains one loses nothing.
fn treasure_notes(dungeon: Dungeon, position: Int, room: Room) -> List<Note> {
  has_purpose = position == dungeon.layout.rooms.size - 1
    or dungeon.layout.main_links.any(link => link.from == position)
    or dungeon.first_locks.any(lock => lock.key_room == position and dungeon.locks.has(lock))
  if has_purpose { [] } else { [Note { topic: :treasure, text: treasure(room) }] }
}

fn lock_notes(dungeon: Dungeon, position: Int, room: Room) -> List<Note> {
  var notes = List<Note>()
  for i, lock in dungeon.locks {
    main_link = dungeon.layout.main_links[lock.guards - 1]
    (name, beyond) = (letter(i), room_number(lock.guards))
    if lock.key_room == position {
      opens = "It opens the door from {room_number(main_link.from)} to {beyond}."
      notes.push(Note { topic: :key, text: "Key {name} is {room.kind.hiding_place}. {opens}" })
    }

    if main_link.from == position and main_link.doorway_in(position) is some(doorway) {
      door = "The {doorway.facing.name} door to {beyond} is locked."
      notes.push(Note {
        topic: :lock,
        text: "{door} Key {name} is in {room_number(lock.key_room)}.",
      })
    }
  }

  notes
}

fn stair_notes(dungeon: Dungeon, room: Room) -> List<Note> {
  stairs_on(dungeon.layout, room.floor).filter(stair => room.has(stair.square)).map(stair => {
    place = grid_reference(dungeon.layout.site, stair.square)
    way = if stair.goes_down { "down" } else { "up" }
    beyond = room_number(stair.leads_to else panic("she knows where all the stairs lead"))
    Note { topic: :stairs, text: "Stairs at {place} go {way} to {beyond}." }
  })
}

fn secret_notes(dungeon: Dungeon, position: Int) -> List<Note> {
  dungeon.secrets.passages.filter_map(link => {
    if position != link.from and position != link.to { return none }
    if position >= dungeon.layout.rooms.size {
      return Note {
        topic: :secret,
        text: "It lies behind a secret door in {room_number(link.from)}.",
      }
    }

    doorway = try link.doorway_in(position)
    beyond = if position == link.from { link.to } else { link.from }

    // A door that's just off the site has no reference of its own, so it takes the one beside it.
    site = dungeon.layout.site
    place = grid_reference(
      site,
      if site.has(doorway.outside()) { doorway.outside() } else { doorway.inside },
    )
    door =
      "A secret door in the {doorway.facing.name} wall, at {place}, leads to {room_number(beyond)}."
    Note { topic: :secret, text: door + bypass_warning(dungeon, position, beyond) }
  })
}

fn bypass_warning(dungeon: Dungeon, a: Int, b: Int) -> Text {
  both = dungeon.locks_before(a) + dungeon.locks_before(b)
  skipped = both.filter(lock => both.count(other => other == lock) == 1).sorted()
  if skipped.is_empty() { "" } else { " It gets round {lettered("lock", skipped)}." }
}

pub fn directions(dungeon: Dungeon, position: Int) -> Text {
  if position == 0 { return "Room 1 is the way in." }
  stops = dungeon.route_to(position).map(link => room_number(link.to)).join(" → ")
  locks = dungeon.locks_before(position)
  "1 → {stops}, with {if locks.is_empty() { "no keys" } else { lettered("key", locks) }}."
}

// Says which wall or stairs a way leaves by, and where it leads.
pub fn way_out(dungeon: Dungeon, exit: Exit) -> Text {
  link = way_of(dungeon, exit) else panic("there's no such way")
  beyond = room_number(exit.to)
  doorway = link.doorway_in(exit.from) else {
    return "Stairs {if link.from == exit.from { "down" } else { "up" }} to {beyond}"
  }

  wall = doorway.facing.name
  "{wall[..1].upper_ascii()}{wall[1..]} wall to {beyond}"
}

pub fn why_refused(refusal: Refusal, lock: Int, position: Int) -> Text {
  key = letter(lock)
  match refusal {
    :exploring => "No key can be moved while you're exploring."
    :secret_room => "No key can go in a secret room, since the party may never find it."
    :full => "Room {room_number(position)} already has two keys, and can't take another."
    :behind(other) if other == lock => "Key {key} can't go here, behind its own door."
    :behind(other) => "Key {key} can't go here. The way here needs key {letter(other)}, which the party can't reach without key {key}."
  }
}

pub fn keys_held(dungeon: Dungeon, party: Party) -> Text {
  locks = List.filled_by(dungeon.locks.size, i => Int(i))
  (held, forced) = (locks.filter(i => party.holds_key(i)), locks.filter(i => party.has_forced(i)))
  keys = if held.is_empty() { "no keys" } else { lettered("key", held) }
  "They hold {keys}{if forced.is_empty() { "" } else { ", and have forced {lettered("lock", forced)}" }}."
}

// Gives "key A", or "keys A, B and C".
fn lettered(noun: Str, locks: [Int]) -> Text {
  last = locks.size - 1
  if last == 0 { return "{noun} {letter(locks[0])}" }
  "{noun}s {locks[..last].map(letter).join(", ")} and {letter(locks[last])}"
}
