import ./dungeon { grown }

type Move = turn(Dial, u8) | regrow(u32) | pin(u8) | pin_secrets

test "whatever she does, every pinned room is on the map" (moves: [Move; 8]) {
  set_time_limit(120s)
  var work = Work {}
  var rooms = grown(work.recipe).rooms()
  for move in moves {
    match move {
      :turn(dial, n) => work.turn(dial, dial.least + Int(n) % (dial.most - dial.least + 1))
      :regrow(seed) => work.regrow(seed)
      :pin(n) => work.toggle_pin(rooms[Int(n) % rooms.size])
      :pin_secrets => for room in rooms.filter(Room.is_secret) { work.toggle_pin(room) }
    }

    rooms = grown(work.recipe).rooms()
    expect work.pins.all(pin => rooms.has(pin))
  }
}

test "pinning a room twice unpins it" {
  rooms = grown(Recipe {}).rooms()
  var work = Work {}
  for position in [0, 1, 0] { work.toggle_pin(rooms[position]) }
  expect work.pins == [rooms[1]]
}
