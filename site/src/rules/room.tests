fn sample(shape: Shape, width: Int, height: Int) -> Room {
  Room { floor: 0, area: Area { left: 10, top: 20, width, height }, shape, kind: :kitchen, seed: 0 }
}

// Draws a doorway as D, any other usable square as a dot, and the rest of the room as o.
fn picture(room: Room) -> List<Text> {
  room.area.squares()
    .map(square => {
      if room.doorways().any(doorway => doorway.inside == square) { return "D" }
      if room.usable_squares().has(square) { "." } else if room.has(square) { "o" } else { " " }
    })
    .chunks(room.area.width)
    .map(row => row.join(""))
}

expect picture(sample(:hall, 5, 3)) == ["DDDDD", "D.o.D", "DDDDD"]
expect picture(sample(:cross, 5, 5)) == [" DDD ", "D...D", "D.o.D", "D...D", " DDD "]
expect picture(sample(:round, 5, 5)) == [" oDo ", "o...o", "D.o.D", "o...o", " oDo "]

test "every doorway leads out of the room's area" (shape: Shape) {
  room = sample(shape, each(5..=9), each(5..=9))
  expect Set.of(room.doorways().map(doorway => doorway.facing)).size == 4
  expect room.doorways().all(doorway => not room.area.has(doorway.outside()))
}

test "a room is the same one wherever it moves, and one that only looks like it isn't" {
  room = sample(:hall, 3, 4)
  moved = room.moved_to(Square { x: 1, y: 2 }).moved_to(Square { x: -5, y: 7 })
  expect moved.area == Area { left: -5, top: 7, width: 3, height: 4 }
  expect moved.is_same(room) and not moved.is_same(Room { ..room, area: moved.area })
  expect moved.as_first_dug() == room and moved.moved_to(Square { x: 10, y: 20 }) == room
}
