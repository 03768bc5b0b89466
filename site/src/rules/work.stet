// What the game master has chosen so far, and the changes that she can make to it.
import codec
import json { Json }
import ./dungeon { Dungeon, grow }
import ./key_move { Refusal, key_rooms_after }
import ./party { Progress }
import ./recipe { Pins, Recipe, clash }
import ./room { Room, open_rooms }

pub table Dial | label: Str     | least: Int | most: Int {
  size         | "Size"         | 9          | 42
  branching    | "Branching"    | 0          | 10
  loops        | "Loops"        | 0          | 12
  locks        | "Locked doors" | 0          | 6
  secrets      | "Secrets"      | 0          | 9
}

pub Dial is Json

// A dial, and the value that she has dragged it to.
pub data Drag is Json { dial: Dial, value: Int } where dial.least <= value <= dial.most

// Pinning a room mustn't change the map, so `pins` only joins the recipe when that's next changed.
pub data Work is Json { recipe: Recipe = Recipe {}, pins: Pins = [], progress: Progress? = none }

pub fn Work.is_exploring(self) -> Bool { @progress is not none }

pub fn Work.reading(self, dial: Dial) -> Int {
  match dial {
    :size => @recipe.open.rooms
    :branching => @recipe.open.branching
    :loops => @recipe.open.loops
    :locks => @recipe.open.locks
    :secrets => @recipe.secrets
  }
}

pub fn Work.with_dial_turned(self, dial: Dial, value: Int) -> Work {
  require dial.least <= value <= dial.most

  // The dungeon never changes under the party's feet, or for a dial that's left where it was.
  spec is_turned = not @is_exploring() and value != @reading(dial)
  claim if is_turned { result.reading(dial) == value } else { identical(result, self) }
  claim every other: Dial { other == dial or result.reading(other) == @reading(other) }
  claim result.pins == @pins and result.progress == @progress
  claim if is_turned { result.recipe.secret_pins == @pins.filter(Room.is_secret) }

  // Secrets keeps the keys where she put them, and a players' copy that was handed out stays right.
  claim if dial == :secrets {
    identical(result.recipe.open, @recipe.open) and result.recipe.key_rooms == @recipe.key_rooms
  }

  // Any other dial regrows the open rooms round her pins, and hides the keys afresh.
  claim if is_turned and dial != :secrets {
    result.recipe.open.pins == open_rooms(@pins) and result.recipe.key_rooms is none
  }

  if @is_exploring() or value == @reading(dial) { return self }
  var recipe = copy @recipe
  match dial {
    :size => recipe.open.rooms = value
    :branching => recipe.open.branching = value
    :loops => recipe.open.loops = value
    :locks => recipe.open.locks = value
    :secrets => return Work { ..self, recipe: recipe.with_secrets(value, @pins) }
  }

  Work { ..self, recipe: recipe.around(@pins) }
}

pub fn Work.regrow(edit self, seed: u32) {
  claim if old @is_exploring() { identical(self, old self) }
  claim @pins == old @pins and @progress == old @progress
  claim @is_exploring() or @recipe.open.pins == open_rooms(@pins)
  claim @is_exploring() or @recipe.secret_pins == @pins.filter(Room.is_secret)
  claim @is_exploring() or @recipe.key_rooms is none

  if @is_exploring() { return }
  @recipe = @recipe.around(@pins)
  @recipe.open.seed = seed
}

// `dungeon` is the one that this work grows.
pub fn Work.refusal(self, dungeon: Dungeon, lock: Int, room: Int) -> Refusal? {
  if @is_exploring() { :exploring } else { key_move.refusal(dungeon, lock, room) }
}

pub fn Work.move_key(edit self, dungeon: Dungeon, lock: Int, room: Int) {
  claim if old @is_exploring() { identical(self, old self) }
  claim if (old self).refusal(dungeon, lock, room) is not none { identical(self, old self) }
  claim identical(self, Work {
    ..old self,
    recipe: Recipe { ..old @recipe, key_rooms: @recipe.key_rooms },
  })

  // Otherwise the work now grows a dungeon that has this key there, and the others where they were.
  claim if grow(old @recipe) is some(before)
      and identical(before, dungeon)
      and (old self).refusal(dungeon, lock, room) is none {
    grow(@recipe) is some(after)
      and after.locks.size == before.locks.size
      and every i, it in after.locks {
        it.key_room == if i == lock { room } else { before.locks[i].key_room }
      }
  }

  if @refusal(dungeon, lock, room) is not none { return }
  rooms = key_rooms_after(dungeon, lock, room)
  are_all_back = rooms == dungeon.first_locks.map(it => it.key_room)
  @recipe.key_rooms = if are_all_back { none } else { rooms }
}

// A pin keeps the place where she pinned the room, which may not be where the room is now.
pub fn Work.is_pinned(self, room: Room) -> Bool { @pins.any(pin => pin.is_same(room)) }

pub fn Work.has_moved(self, room: Room) -> Bool { @is_pinned(room) and not @pins.has(room) }

// The pins that have no room among these.
pub fn Work.left_out_of(self, rooms: [Room]) -> List<Room> {
  claim every pin in @pins {
    result.has(pin) != any room in rooms { room.is_same(pin) }
  }

  @pins.filter(pin => not rooms.any(room => room.is_same(pin)))
}

pub fn Work.toggle_pin(edit self, room: Room) {
  claim identical(@recipe, old @recipe) and @progress == old @progress
  claim every pin in old @pins { pin.is_same(room) or pin.touches(room) or @pins.has(pin) }

  // A secret room's pin is never dropped for another's sake, and no other is dropped for its sake.
  claim every pin in old @pins {
    if pin.is_secret() or room.is_secret() { pin.is_same(room) or @pins.has(pin) }
  }

  // The open pins shape the players' copy, and so does their order.
  claim if room.is_secret() { open_rooms(@pins) == open_rooms(old @pins) }

  var others = List<Room>()
  for at, pin in @pins {
    invariant if room.is_secret() { open_rooms(others) == open_rooms(@pins[..at]) }

    if not clash(pin, room) { others.push(pin) }
  }

  @pins = Pins.of(if @is_pinned(room) { others } else { others + [room] }) else return
}

// The text that stands for this work in a link.
pub fn Work.code(self) -> Text { codec.base64_url(json.encode(self)) }

pub fn Work.from_code(code: Str) -> Work? {
  claim if result is some(work) and work.progress is some(progress) {
    grow(work.recipe) is some(dungeon) and progress.is_possible(dungeon)
  }

  claim if result is some(work) and work.recipe.key_rooms is some(rooms) {
    grow(work.recipe) is some(dungeon) and dungeon.key_rooms() == rooms
  }

  bytes = try codec.from_base64(code)
  work = try json.try_decode<Work>(try bytes.utf8())
  if work.progress is none and work.recipe.key_rooms is none { return work }
  dungeon = try grow(work.recipe)
  if work.recipe.key_rooms is some(rooms) and rooms != dungeon.key_rooms() { return none }
  if work.progress is some(progress) and not progress.is_possible(dungeon) { return none }
  work
}
