import random
import ./chart { players_chart }
import ./dungeon { Dials, grown }
import ./grid { Square }
import ./key_move { lock_of }
import ./party { down_to_the_crypts, find_key_a, walk }
import ./recipe { OpenRecipe }
import ./samples { hall }
import ./secrets { SecretCount }

type Move = turn(Dial, u8) | away_and_back(Dial) | regrow(u32) | pin(u8) | pin_secrets

fn value_on(dial: Dial, n: u8) -> Int { dial.least + Int(n) % (dial.most - dial.least + 1) }

// It's left at another value first, so the pins are put to use even if it had this one already.
fn Work.turned_away_and_to(self, dial: Dial, value: Int) -> Work {
  other = if value == dial.least { dial.most } else { dial.least }
  @with_dial_turned(dial, other).with_dial_turned(dial, value)
}

fn Work.make(edit self, move: Move, rooms: [Room]) {
  match move {
    :turn(dial, n) => self = @with_dial_turned(dial, value_on(dial, n))
    :away_and_back(dial) => self = @turned_away_and_to(dial, @reading(dial))
    :regrow(seed) => @regrow(seed)
    :pin(n) => @toggle_pin(rooms[Int(n) % rooms.size])
    :pin_secrets => for room in rooms.filter(Room.is_secret) { @toggle_pin(room) }
  }
}

test "whatever she does, every pinned room is on the map" (moves: [Move; 8]) {
  set_time_limit(120s)
  var work = Work {}
  var rooms = grown(work.recipe).rooms()
  for move in moves {
    work.make(move, rooms)
    rooms = grown(work.recipe).rooms()
    expect work.pins.all(pin => pin.is_secret() or rooms.has(pin)) and work.left_out_of(rooms) == []
  }
}

test "whatever she does, the players get what they would if she'd had nothing to do with secrets" (
  dials: Dials,
  moves: [Move; 5],
) {
  set_time_limit(120s)
  var hers = grown(dials.recipe())
  var work = Work { recipe: dials.recipe(), pins: hers.secrets.rooms }
  var plain = Work { recipe: Dials { ..dials, secrets: 0 }.recipe() }
  for move in moves {
    rooms = hers.rooms()
    is_about_secrets = match move {
      :turn(:secrets, _) | :away_and_back(:secrets) | :pin_secrets => true
      :pin(n) => rooms[Int(n) % rooms.size].is_secret()
      else => false
    }

    work.make(move, rooms)
    if not is_about_secrets { plain.make(move, rooms) }
    hers = grown(work.recipe)
    theirs = grown(plain.recipe)
    for floor in 0..3 {
      expect players_chart(hers, floor) == players_chart(theirs, floor)
    }

    expect hers.locks == theirs.locks
  }
}

test "two secret rooms that were joined up still are when Secrets is turned, whichever was pinned first" {
  var work = Work { recipe: Recipe { open: OpenRecipe { seed: 1466 }, secrets: 9 } }
  before = grown(work.recipe).rooms()
  for number in each([26, 29], [29, 26]) { work.toggle_pin(before[number - 1]) }
  after = grown(work.with_dial_turned(:secrets, 8).recipe).rooms()
  expect work.pins.size == 2 and work.pins.all(pin => pin.is_secret() and after.has(pin))
}

test "every secret room can be pinned, in any order, and stays when Secrets is turned" (
  dials: Dials,
) {
  set_time_limit(120s)
  var work = Work { recipe: Dials { ..dials, secrets: 9 }.recipe() }, rng = random.new(dials.seed)
  var hidden = grown(work.recipe).secrets.rooms
  rng.shuffle(edit hidden)
  for room in hidden { work.toggle_pin(room) }
  after = grown(work.turned_away_and_to(:secrets, dials.secrets).recipe).secrets.rooms
  expect hidden.all(room => after.has(room))
}

pub fn all_pinned(open: OpenRecipe, secrets: SecretCount) -> Work {
  recipe = Recipe { open, secrets }
  Work { recipe, pins: grown(recipe).rooms() }
}

// How many open rooms there are, and how many pinned secret ones. No pinned open room may move.
fn after_turning(work: Work, dial: Dial, value: Int) -> (Int, Int)? {
  after = try grow(work.with_dial_turned(dial, value).recipe)
  expect work.pins.all(pin => pin.is_secret() or after.layout.rooms.has(pin))
  (after.layout.rooms.size, after.secrets.rooms.count(room => work.is_pinned(room)))
}

test "a small dungeon with every room pinned outlasts a nudge of Loops" {
  expect after_turning(all_pinned(OpenRecipe { seed: 14, rooms: 9 }, 9), :loops, 5) == (9, 7)
  expect after_turning(all_pinned(OpenRecipe { seed: 1028, rooms: 9 }, 5), :loops, 5) == (9, 3)
}

test "a dungeon with every room pinned outlasts turning Size down" {
  open = OpenRecipe { seed: 66247, rooms: 16, branching: 2, loops: 7, locks: 4 }
  expect after_turning(all_pinned(open, 9), :size, 9) == (16, 6)
}

test "a dungeon gains no open rooms for the sake of its pinned secret ones" {
  all = all_pinned(OpenRecipe { seed: 3 }, 5)
  expect after_turning(all, :loops, 5) == (24, 3)

  with_all = grown(all.with_dial_turned(:loops, 5).recipe)
  just_open = grown(Work { ..all, pins: all.pins[..24] }.with_dial_turned(:loops, 5).recipe)
  for floor in 0..3 {
    expect players_chart(with_all, floor) == players_chart(just_open, floor)
  }
}

test "pinning a room twice unpins it" {
  rooms = grown(Recipe {}).rooms()
  var work = Work {}
  for position in [0, 1, 0] { work.toggle_pin(rooms[position]) }
  expect work.pins == [rooms[1]]
}

const hoard = hall(0, 0, 0, :hoard)
const moved_hoard = hoard.moved_to(Square { x: 9, y: 0 })

test "a moved room is still pinned, one press unpins it, and another pins it where it is now" {
  var work = Work { pins: [hoard] }
  expect work.is_pinned(moved_hoard) and work.left_out_of([moved_hoard]) == []
  work.toggle_pin(moved_hoard)
  expect work.pins == []
  work.toggle_pin(moved_hoard)
  expect work.pins == [moved_hoard]
}

test "a room of either sort can be pinned in a secret room's old place, and both pins are saved" {
  newcomer = hall(0, each(0, 2), 0, each(:kitchen, :study))
  var work = Work { pins: [hoard] }
  expect not work.is_pinned(newcomer) and work.left_out_of([newcomer]) == [hoard]
  work.toggle_pin(newcomer)
  expect work.pins == [hoard, newcomer] and Work.from_code(work.code()) == work
  work.toggle_pin(newcomer)
  expect work.pins == [hoard]
}

test "one room can't be pinned in two places" { expect Pins.of([hoard, moved_hoard]) is none }

fn from_json(text: Str) -> Work? { Work.from_code(codec.base64_url(text)) }

fn with_pins(areas: [(Int, Int)]) -> Work? {
  pins = areas.map(
    ((left, width)) => json.fill(
      `{"floor":0,"area":{"left":?,"top":0,"width":?,"height":4},"shape":"hall","kind":"nest","seed":1}`,
      left,
      width,
    )
  )
  from_json("\{\"pins\":[{pins.join(",")}]}")
}

test "a link that was tampered with is refused" {
  expect with_pins([(0, 4), (5, 4)]) is not none
  expect with_pins([(0, 4), (4, 4)]) is none
  expect with_pins([(0, 0)]) is none
  expect with_pins([(Int.max_value(), 4)]) is none
  expect from_json(`{"recipe":{"open":{"rooms":42}}}`) is not none
  expect from_json(`{"recipe":{"open":{"rooms":4200}}}`) is none
}

test "a link can have a room that has moved, but not from off the paper" {
  for (x, is_allowed) in [(9, true), (Int.max_value(), false)] {
    pin = Room { ..hall(0, 0, 0, :hoard), first_corner: Square { x, y: 0 } }
    expect (from_json("\{\"pins\":[{json.encode(pin)}]}")?.pins.first() == pin) == is_allowed
  }
}

pub const in_the_crypts = Work { progress: Progress { deeds: down_to_the_crypts, latest: 9 } }

test "while she's exploring, nothing that she does changes the dungeon or the progress" (
  moves: [Move; 8],
) {
  var work = in_the_crypts
  for move in moves { work.make(move, [hoard, hall(0, 9, 9, :kitchen)]) }
  expect Work { ..work, pins: [] } == in_the_crypts
}

test "a link has the party's progress, and is refused if no party could have made it" {
  expect Work.from_code(in_the_crypts.code()) == in_the_crypts
  expect from_json(`{"progress":{}}`)?.progress == Progress {}

  leap = Progress { deeds: down_to_the_crypts + walk([23, 24]), latest: 23 }
  expect Work.from_code(Work { progress: leap }.code()) is none

  // That progress was made in another dungeon.
  recipe = Recipe { open: OpenRecipe { rooms: 9 } }
  expect Work.from_code(Work { ..in_the_crypts, recipe }.code()) is none
}

test "work that isn't being explored is saved just as it used to be" {
  expect json.encode(Work {})
    == `{"recipe":{"open":{"seed":1,"rooms":24,"branching":5,"loops":4,"locks":3,"pins":[]},"secrets":5,"secret_pins":[]},"pins":[]}`
}

// This takes a key's letter and her number for a room.
pub fn with_keys_moved(take work: Work, moves: [(Str, Int)]) -> Work {
  for (name, number) in moves { work.move_key(grown(work.recipe), lock_of(name), number - 1) }
  work
}

fn Work.key_numbers(self) -> List<Int> { grown(@recipe).key_rooms().map(room => room + 1) }

test "each move starts from the last, and bringing every key back leaves no trace" {
  expect Work {}.key_numbers() == [4, 14, 23]
  expect with_keys_moved(Work {}, [("C", 19), ("A", 2)]).key_numbers() == [2, 14, 19]
  expect with_keys_moved(Work {}, [("B", 13), ("A", 1), ("B", 14), ("A", 4)]) == Work {}
}

test "a move that's refused changes nothing" {
  work = with_keys_moved(Work {}, [("B", 4)])
  expect with_keys_moved(work, [each(("C", 4), ("A", 5), ("C", 25))]) == work
  expect with_keys_moved(in_the_crypts, [("C", 19)]) == in_the_crypts
}

test "pins and Secrets keep her moves, and anything else grows what it would have without them" (
  move: Move,
) {
  var plain = Work {}, moved = with_keys_moved(Work {}, [("A", 3), ("C", 19)])
  rooms = grown(plain.recipe).rooms()
  is_left_alone = move is :turn(dial, n) and value_on(dial, n) == moved.reading(dial)
  plain.make(move, rooms)
  moved.make(move, rooms)
  if is_left_alone
      or move is :turn(:secrets, _) | :away_and_back(:secrets) | :pin(_) | :pin_secrets {
    expect moved.key_numbers() == [3, 14, 19]
  } else {
    expect moved == plain
  }
}

test "a dial that's given the value that it has leaves her work alone, pins and key moves too" {
  work = Work { ..with_keys_moved(Work {}, [("A", 3)]), pins: [hoard] }
  for dial in Dial.all {
    expect work.with_dial_turned(dial, work.reading(dial)) == work
  }
}

test "a move changes just that key, and nothing on the players' copy" (
  dials: Dials,
  moves: [(u8, u8); 4],
) {
  set_time_limit(120s)
  var work = Work { recipe: Dials { ..dials, locks: max(dials.locks, 1) }.recipe() }
  first = grown(work.recipe)
  var dungeon = copy first
  for (a, b) in moves {
    (lock, room) = (Int(a) % first.locks.size, Int(b) % first.rooms().size)
    var locks = copy dungeon.locks
    if work.refusal(dungeon, lock, room) is none { locks[lock].key_room = room }
    work.move_key(dungeon, lock, room)
    dungeon = grown(work.recipe)
    expect (dungeon.layout, dungeon.secrets, dungeon.locks) == (first.layout, first.secrets, locks)
  }

  for floor in 0..3 {
    expect players_chart(dungeon, floor) == players_chart(first, floor)
  }

  expect Work.from_code(work.code()) == work
}

test "a link is refused if she couldn't have put its keys there, and such a save forgets the moves" {
  impossible: List<List<Int>> = [
    [4, 13, 22],
    [3, 23, 15],
    [3, 3, 3],
    [3, 24, 22],
    [3, -1, 22],
    [3, Int.max_value(), 22],
    [1, 13],
    [1, 13, 22, 0],
    [],
  ]
  for key_rooms in impossible {
    work = Work { recipe: Recipe { key_rooms } }
    expect Work.from_code(work.code()) is none and work.key_numbers() == [4, 14, 23]
  }

  expect from_json(`{"recipe":{"key_rooms":[1,23,1]}}`)?.key_numbers() == [2, 24, 2]
}

test "a link's progress has to fit where its keys are" {
  progress = Progress { deeds: walk([1, 2]) + find_key_a + walk([1, 5]), latest: 4 }
  work = Work { ..with_keys_moved(Work {}, [("A", 2)]), progress }
  expect Work.from_code(work.code()) == work and Work.from_code(Work { progress }.code()) is none
}
