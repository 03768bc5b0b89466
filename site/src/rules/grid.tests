const block = Area { left: 2, top: 3, width: 4, height: 2 }

test "an area has just its own squares" {
  expect block.squares().size == 8
  expect block.grown(2).squares().filter(square => block.has(square)) == block.squares()
}

test "areas touch at a corner, but not across a square of rock" {
  expect block.touches(Area.of(Square { x: 6, y: 5 }))
  expect not block.touches(Area.of(Square { x: 7, y: 4 }))
  expect block.gap(Area.of(Square { x: 7, y: 4 })) == 1
  expect block.gap(Area.of(Square { x: 0, y: 0 })) == 3
}

test "a step's direction can be read back" (direction: Direction) {
  expect block.middle().direction_to(block.middle().step(direction)) == direction
}

test "a ring has every square at its distance, in reading order" {
  (center, distance) = (Square { x: 3, y: -2 }, each(0..5))
  expect center.ring(distance)
    == Area.of(center).grown(5).squares().filter(square => square.distance(center) == distance)
}
