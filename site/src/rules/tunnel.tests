import ./link { Link }

const site = Area { left: 0, top: 0, width: 24, height: 16 }

fn hall(left: Int, top: Int) -> Room {
  Room {
    floor: 0,
    area: Area { left, top, width: 3, height: 3 },
    shape: :hall,
    kind: :kitchen,
    seed: 0,
  }
}

fn dug(rooms: [Room]) -> Rock {
  var floor = Rock(site)
  for room in rooms { floor.dig(room.area) }
  floor
}

fn row(y: Int, columns: [Int]) -> List<Square> { columns.map(x => Square { x, y }) }

const west = hall(1, 6)
const middle = hall(8, 6)
const east = hall(15, 6)

test "facing rooms get a straight corridor between the middles of their walls" {
  expect find_corridor(dug([west, middle]), west, middle, 4) == row(7, [3, 4, 5, 6, 7, 8])
  expect find_corridor(dug([west, middle]), west, middle, 3) is none
  expect find_corridor(dug([west, hall(5, 6)]), west, hall(5, 6), 9) == row(7, [3, 4, 5])
}

test "a corridor keeps a square of rock between itself and another room" {
  rooms = [west, east, middle]
  squares = find_corridor(dug(rooms), west, east, 30) else panic("there's a way round")
  expect Link { from: 0, to: 1, floor: 0, way: :corridor(squares) }.joins(rooms)
  expect not squares.any(square => middle.area.touches(Area.of(square)))
}

test "corridors don't cross" {
  var floor = dug([west, east])
  floor.dig_corridor(List.filled_by(18, i => Square { x: 9, y: i - 1 }))
  expect find_corridor(floor, west, east, 99) is none
}

test "the entrance takes the shortest clear line to the outside" {
  expect find_entrance(dug([west]), west) == row(7, [1, 0, -1])
  blocked = find_entrance(dug([west, hall(5, 6)]), hall(5, 6)) else panic("north is clear")
  expect blocked.last()?.y == -1
}
