import random
import ./dungeon { Dials, grown }
import ./grid { Direction }
import ./kinds { Kind, kinds_in }
import ./samples { hall, line, small_layout }

fn dug(seed: Int, pins: [Room], count: SecretCount) -> Secrets {
  var rng = random.new(seed)
  dig_secrets(small_layout, pins, count, edit rng)
}

test "one more secret leaves the others where they were" {
  (seed, count) = (each(0..5), each(0..9))
  (fewer, more) = (dug(seed, [], count), dug(seed, [], count + 1))
  expect more.passages.size == count + 1
  expect more.passages[..count] == fewer.passages
  expect more.passages.all(link => link.joins(small_layout.rooms + more.rooms))
}

test "a pinned secret room gets a passage, even if no secrets were asked for" {
  vault = hall(2, 2, 10, :treasury)
  secrets = dug(1, [vault], 0)
  expect secrets.rooms == [vault]
  expect secrets.passages.map(link => (link.from, link.to)) == [(6, 7)]
}

fn corners(pins: [Room]) -> List<(Int, Int)?> {
  rooms = dug(1, pins, 0).rooms
  pins.map(
    pin => rooms.first_where(room => room.is_same(pin)).map(it => (it.area.left, it.area.top))
  )
}

// On the bottom floor there's only room 6, whose corner is at 17, 1.
test "a secret room that's pinned on an open one moves to the nearest rock" {
  expect corners([hall(2, 19, 2, :hoard)]) == [(23, 2)]
  expect corners([hall(2, 18, 3, :hoard)]) == [(18, 7)]
}

test "of places that are equally near, it takes the northernmost, and then the westernmost" {
  pins = [Kind.hoard, :study, :cache].map(kind => hall(2, 17, 1, kind))
  expect corners(pins) == [(17, -5), (11, 1), (23, 1)]
}

test "a room that can stay goes before one that must move, whichever was pinned first" {
  (displaced, settled) = (hall(2, 17, 1, :hoard), hall(2, 17, -5, :study))
  expect corners([displaced, settled]) == [(11, 1), (17, -5)]
  expect corners([settled, displaced]) == [(17, -5), (11, 1)]
}

test "of two rooms that were pinned in one place, the first stays" {
  expect corners([hall(2, 2, 10, :hoard), hall(2, 2, 11, :study)]) == [(2, 10), (2, 16)]
}

// The third is in the corner of the floor, behind the first two.
const walled_in =
  [(-28, -26), (-34, -20), (-34, -26)].map(((left, top)) => hall(2, left, top, :hoard))

test "a room moves out of solid rock that no passage can reach" {
  // The second room's passage runs along row 2, and shuts off all the rock between there and them.
  expect corners(walled_in) == [(-28, -26), (-34, -20), (-34, 4)]
}

test "a room stays if all that's in its way is one that can't stay itself" {
  walls = [(-27, -26), (-34, -19)].map(((left, top)) => Room {
    ..hall(2, 0, 0, :hoard),
    area: Area { left, top, width: 4, height: 4 },
  })

  // The first of these is walled in, and the second meets it at a corner.
  found = corners(walls + [hall(2, -34, -26, :study), hall(2, -29, -21, :cache)])
  expect found[2] != (-34, -26) and found[3] == (-29, -21)
}

test "a room stays even if its passage has to go a very long way round" {
  entrance = line((1, 3), (-30, 3)) + line((-30, 2), (-30, -10)) + line((-29, -10), (33, -10))
  pin = hall(0, -10, -17, :hoard)
  expect dig_pinned(Layout { ..small_layout, entrance }, [pin]).rooms == [pin]
}

// More rooms than the top floor has space for, all pinned in one place.
pub const too_many: List<Room> = List.filled_by(24, i => Room {
  ..hall(0, 0, 0, :hoard),
  area: Area { left: 0, top: 0, width: 10, height: 10 },
  seed: u16(i),
})

test "when a floor is full, just the rooms that have no place are left out" {
  found = corners(too_many + [hall(2, 2, 10, :cache)])
  expect found[0] is not none and found[23] is none and found[24] == (2, 10)
}

test "a room that was pinned after it moved isn't dug a second time where it began" {
  first = dug(1, [], 1).rooms[0]

  // Once every kind is in use, the dice choose among them all again.
  kinds = kinds_in(:hidden).filter(kind => kind != first.kind)
  others = List.filled_by(kinds.size, i => hall(1 + i % 2, 17, 1, kinds[i]))
  rooms = dug(1, others + [first.moved_to(Square { x: 20, y: -9 })], 9).rooms
  expect rooms.size == 9 and rooms.count(room => room.is_same(first)) == 1
}

test "a room that isn't of a secret kind isn't dug as a secret" {
  expect dug(1, [hall(2, 2, 10, :nest)], 0) == Secrets {}
}

fn passage(from: Int, to: Int, start: (Int, Int), end: (Int, Int)) -> Link {
  Link { from, to, floor: 1, way: :corridor(line(start, end)) }
}

test "a secret room needs a passage that runs all the way to it from an open room" {
  rooms = [hall(1, 9, 8, :treasury)]
  expect Secrets { rooms, passages: [passage(4, 7, (11, 5), (11, 8))] }.are_joined_to(small_layout)

  (short, from_elsewhere) = (passage(4, 7, (11, 5), (11, 7)), passage(5, 7, (11, 5), (11, 8)))
  broken = Link { ..short, way: :corridor(line((11, 5), (11, 6)) + [Square { x: 11, y: 8 }]) }
  expect not Secrets { rooms }.are_joined_to(small_layout)
  for link in [short, from_elsewhere, broken] {
    expect not Secrets { rooms, passages: [link] }.are_joined_to(small_layout)
  }
}

test "a secret passage can't start in a secret room, or be a flight of stairs" {
  cut_off = Secrets {
    rooms: [hall(1, 1, 8, :treasury), hall(1, 9, 8, :hoard)],
    passages: [passage(7, 8, (5, 10), (9, 10)), passage(8, 7, (9, 12), (5, 12))],
  }

  stairs = Link { from: 1, to: 4, floor: 0, way: :stairs(Square { x: 13, y: 5 }) }
  expect not cut_off.are_joined_to(small_layout)
  expect not Secrets { passages: [stairs] }.are_joined_to(small_layout)
}

test "a pinned room is reached however far off the site it is, but can't block the entrance" {
  expect corners([hall(2, -34, -26, :treasury)]) == [(-34, -26)]
  expect corners([hall(0, -7, 1, :treasury)]) == [(-7, -3)]
  expect corners([hall(0, -6, 1, :treasury)]) == [(-6, -3)]
  expect corners([hall(0, -34, 2, :treasury)]) == [(-34, 5)]
}

// How far a square is straight out from the entrance's mouth, and how far to one side.
fn from_the_mouth(layout: Layout, square: Square) -> (Int, Int) {
  [.., inner, mouth] = layout.entrance else panic("an entrance has two ends")
  (dx, dy) = (mouth.x - inner.x, mouth.y - inner.y)
  (x, y) = (square.x - mouth.x, square.y - mouth.y)
  (x * dx + y * dy, (x * dy - y * dx).abs())
}

// The secret squares that are straight out from the mouth, or in the line on either side.
pub fn in_the_way_in(layout: Layout, secrets: Secrets) -> List<Square> {
  rooms = secrets.rooms.filter(it => it.floor == 0).flat_map(it => it.area.squares())
  passages = secrets.passages.filter(it => it.floor == 0).flat_map(it => it.corridor() else [])
  (rooms + passages).filter(
    square => from_the_mouth(layout, square) is (out, aside) and out >= 0 and aside <= 1
  )
}

// A slow, plain model of one floor, which knows nothing of Rock or of the search for a corridor.
data Ground { open: List<Room>, dug: List<Area>, doors_and_stairs: List<Square> }

fn ground(layout: Layout, secrets: Secrets, floor: Floor) -> Ground {
  var hollows = (layout.rooms + secrets.rooms).filter(it => it.floor == floor).map(it => it.area)
  var used = List<Square>()
  if floor == 0 {
    used.push(layout.entrance[0])
    hollows += layout.entrance[1..].map(Area.of)
    hollows += largest_site.squares()
      .filter(it => from_the_mouth(layout, it) is (1.., 0))
      .map(Area.of)
  }

  for link in layout.links() + secrets.passages {
    match link.way {
      :stairs(square) => if link.floor == floor or link.floor + 1 == floor { used.push(square) }
      :corridor(squares) => if link.floor == floor {
        used += [squares[0], squares[squares.size - 1]]
        hollows += squares[1..squares.size - 1].map(Area.of)
      }
    }
  }

  Ground {
    open: layout.rooms.filter(it => it.floor == floor),
    dug: hollows,
    doors_and_stairs: used,
  }
}

// Whether there's solid rock for the room, and a passage could reach it and touch nothing else.
fn Ground.has_place_for(self, room: Room) -> Bool {
  if not largest_site.encloses(room.area) or @dug.any(it => it.touches(room.area)) { return false }
  all = @dug + [room.area]
  doors = @open.flat_map(Room.doorways).filter(door => not @doors_and_stairs.has(door.inside))
  var seen = Set<Square>(), next = room.doorways().map(door => (door.outside(), door.facing, 1))
  while next.pop() is some((square, facing, own)) {
    if not largest_site.has(square) or seen.has(square) { continue }
    others = all.count(it => it.touches(Area.of(square))) - own
    if others == 0 {
      seen.add(square)
      for onward in Direction.all { next.push((square.step(onward), onward, 0)) }
    } else if others == 1
        and doors.any(door => door.outside() == square and door.inside == square.step(facing)) {
      return true
    }
  }

  false
}

// Orders places by README.md's rule for distance and ties.
fn remoteness(pin: Room, corner: Square) -> (Int, Int, Int) {
  ((corner.x - pin.area.left).abs() + (corner.y - pin.area.top).abs(), corner.y, corner.x)
}

fn Ground.nearest_place(self, pin: Room) -> Area? {
  largest_site.squares()
    .sorted_by(corner => remoteness(pin, corner))
    .map(corner => Area { ..pin.area, left: corner.x, top: corner.y })
    .first_where(area => @has_place_for(Room { ..pin, area }))
}

// The passages are the code's, since the rule doesn't say which way they run.
fn expect_the_models_places(layout: Layout, pins: [Room]) {
  Secrets { rooms, passages } = dig_pinned(layout, pins)
  moving = pins.filter(pin => not rooms.has(pin))
  var done = pins.size - moving.size
  staying = Secrets { rooms: rooms[..done], passages: passages[..done] }
  expect staying.rooms.all(room => pins.has(room))
  for pin in moving {
    expect not ground(layout, staying, pin.floor).has_place_for(pin)

    so_far = Secrets { rooms: rooms[..done], passages: passages[..done] }
    area = ground(layout, so_far, pin.floor).nearest_place(pin) else continue
    expect rooms.get(done) == Room { ..pin, area, first_corner: pin.area.corner() }
    done += 1
  }

  expect rooms.size == done
}

test "pinned rooms stay, move or are left out just as a plain model says" (
  first: Dials,
  second: Dials,
) {
  set_time_limit(480s)

  // Pins from two dungeons are often in each other's way.
  pins = [first.seed, first.seed +% 1].flat_map(
    seed => grown(Dials { ..first, seed, secrets: 9 }.recipe()).secrets.rooms
  )
  expect_the_models_places(grown(second.recipe()).layout, pins)
}

test "the model agrees about rooms that are walled in, or too many" {
  set_time_limit(120s)
  block = List.filled_by(9, i => hall(0, -34 + 6 * (i % 3), -26 + 6 * (i / 3), :hoard))
  expect_the_models_places(small_layout, each(walled_in[..], block[..], too_many[..12]))
}

// A room at each of these places is on the way in or beside it, or has to be reached across it.
test "wherever a room is pinned near the way in, it's dug, and the way in stays clear" (
  dials: Dials,
  places: [(u8, u8); 3],
) {
  set_time_limit(120s)
  layout = grown(dials.recipe()).layout
  mouth = layout.entrance[layout.entrance.size - 1]
  pins = List.filled_by(
    3,
    i => hall(
      0,
      mouth.x - 10 + Int(places[i].0) % 16,
      mouth.y - 10 + Int(places[i].1) % 16,
      [Kind.hoard, :study, :cache][i],
    ),
  )

  var rng = random.new(dials.seed)
  secrets = dig_secrets(layout, pins, dials.secrets, edit rng)
  expect in_the_way_in(layout, secrets) == []
  expect pins.all(pin => secrets.rooms.any(room => room.is_same(pin)))
}

// The small layout's mouth is at -1, 3, and faces west.
test "the way in is three squares wide, on the top floor, and runs outward from the mouth" {
  for (floor, left, top, is_clear) in [
    (0, -34, -3, true), (0, -34, -2, false), (0, -34, 4, false), (0, -34, 5, true),
    (0, -1, 4, false), (0, 0, 4, true), (1, -9, 1, true),
  ] {
    expect Secrets { rooms: [hall(floor, left, top, :hoard)] }.keep_off_the_way_in(small_layout)
      == is_clear
  }

  across = passage(0, 7, (-9, 0), (-9, 6))
  expect Secrets { passages: [across] }.keep_off_the_way_in(small_layout)
  expect not Secrets { passages: [Link { ..across, floor: 0 }] }.keep_off_the_way_in(small_layout)
}
