import random
import ./samples { hall, line, small_layout }

fn dug(seed: Int, pins: [Room], count: SecretCount) -> Secrets {
  var rng = random.new(seed)
  dig_secrets(small_layout, pins, count, edit rng)
}

test "one more secret leaves the others where they were" {
  (seed, count) = (each(0..5), each(0..9))
  (fewer, more) = (dug(seed, [], count), dug(seed, [], count + 1))
  expect more.passages.size == count + 1
  expect more.passages[..count] == fewer.passages
  expect more.passages.all(link => link.joins(small_layout.rooms + more.rooms))
}

test "a pinned secret room gets a passage, even if no secrets were asked for" {
  vault = hall(2, 2, 10, :treasury)
  secrets = dug(1, [vault], 0)
  expect secrets.rooms == [vault]
  expect secrets.passages.map(link => (link.from, link.to)) == [(6, 7)]
}

test "a secret room can't be pinned on top of an open one" {
  (misplaced, vault) = (hall(0, 2, 2, :treasury), hall(2, 2, 10, :hoard))
  expect can_hold(small_layout, [vault]) and not can_hold(small_layout, [misplaced, vault])
  expect dug(1, [misplaced, vault], 3) == dug(1, [vault], 3)
}

test "a room that isn't of a secret kind isn't dug as a secret" {
  expect dug(1, [hall(2, 2, 10, :nest)], 0) == Secrets {}
}

fn passage(from: Int, to: Int, start: (Int, Int), end: (Int, Int)) -> Link {
  Link { from, to, floor: 1, way: :corridor(line(start, end)) }
}

test "a secret room needs a passage that runs all the way to it from an open room" {
  rooms = [hall(1, 9, 8, :treasury)]
  expect Secrets { rooms, passages: [passage(4, 7, (11, 5), (11, 8))] }.are_joined_to(small_layout)

  (short, from_elsewhere) = (passage(4, 7, (11, 5), (11, 7)), passage(5, 7, (11, 5), (11, 8)))
  broken = Link { ..short, way: :corridor(line((11, 5), (11, 6)) + [Square { x: 11, y: 8 }]) }
  expect not Secrets { rooms }.are_joined_to(small_layout)
  for link in [short, from_elsewhere, broken] {
    expect not Secrets { rooms, passages: [link] }.are_joined_to(small_layout)
  }
}

test "a secret passage can't start in a secret room, or be a flight of stairs" {
  cut_off = Secrets {
    rooms: [hall(1, 1, 8, :treasury), hall(1, 9, 8, :hoard)],
    passages: [passage(7, 8, (5, 10), (9, 10)), passage(8, 7, (9, 12), (5, 12))],
  }

  stairs = Link { from: 1, to: 4, floor: 0, way: :stairs(Square { x: 13, y: 5 }) }
  expect not cut_off.are_joined_to(small_layout)
  expect not Secrets { passages: [stairs] }.are_joined_to(small_layout)
}

test "a pinned room is reached however far off the site it is, but can't block the entrance" {
  expect can_hold(small_layout, [hall(2, -34, -26, :treasury)])
  expect can_hold(small_layout, [hall(0, -7, 1, :treasury)])
  expect not can_hold(small_layout, [hall(0, -6, 1, :treasury)])
}
