import ./grid { Area }

fn hall(floor: Floor, left: Int) -> Room {
  Room {
    floor,
    area: Area { left, top: 0, width: 3, height: 3 },
    shape: :hall,
    kind: :kitchen,
    seed: 0,
  }
}

const rooms = [hall(0, 0), hall(0, 5), hall(0, 10), hall(1, 2), hall(2, 2)]

fn corridor(to: Int, columns: [Int]) -> Link {
  Link { from: 0, to, floor: 0, way: :corridor(columns.map(x => Square { x, y: 1 })) }
}

fn stairs(to: Int, x: Int) -> Link {
  Link { from: 0, to, floor: 0, way: :stairs(Square { x, y: 1 }) }
}

test "a corridor can't skip a square, stop short, change floors or cross a room" {
  expect corridor(1, [2, 3, 4, 5]).joins(rooms)
  expect not corridor(1, [2, 3, 5]).joins(rooms)
  expect not corridor(1, [2, 3, 4]).joins(rooms)
  expect not corridor(3, [2, 3, 4]).joins(rooms)
  expect not corridor(2, [2, 3, 4, 5, 6, 7, 8, 9, 10]).joins(rooms)
}

test "stairs need a square in both rooms, one floor apart" {
  expect stairs(3, 2).joins(rooms)
  expect not stairs(3, 1).joins(rooms)
  expect not stairs(3, 3).joins(rooms)
  expect not stairs(4, 2).joins(rooms)
}

test "a corridor has a doorway in each of its rooms, and stairs have none" {
  link = corridor(1, [2, 3, 4, 5])
  expect link.doorway_in(0) == Doorway { inside: Square { x: 2, y: 1 }, facing: :east }
  expect link.doorway_in(1) == Doorway { inside: Square { x: 5, y: 1 }, facing: :west }
  expect link.squares_from(1).map(square => square.x) == [5, 4, 3, 2]
  expect stairs(3, 2).doorway_in(0) is none
}
