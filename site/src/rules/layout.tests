import ./samples { line, small_layout }

test "a loop opens up a dead end" {
  squares = line((11, 5), (11, 11)) + line((10, 11), (5, 11))
  looped = Layout {
    ..small_layout,
    loops: [Link { from: 1, to: 3, floor: 0, way: :corridor(squares) }],
  }

  expect (small_layout.dead_ends(), looped.dead_ends()) == (3, 2)
}

test "a layout can't leave a room out, or reach them out of order" {
  Layout { main_links, rooms, .. } = small_layout
  expect not reach_every_room(main_links[..5], rooms)
    and not reach_every_room(main_links.reversed(), rooms)
}

test "the entrance has to run from the first room to the outside, past no other room" {
  Layout { entrance, rooms, site, .. } = small_layout
  expect leads_outside(entrance, rooms, site)
  expect not leads_outside(line((1, 3), (0, 3)), rooms, site)
  expect not leads_outside([entrance[0], entrance[2]], rooms, site)
  expect not leads_outside(line((1, 11), (-1, 11)), rooms, site)
  expect not leads_outside(line((2, 5), (2, 18)), rooms, site)
}

test "the way in runs straight out from the mouth, and on the layout's own site is just that square" {
  expect mouth_of(small_layout.entrance) == Mouth { square: Square { x: -1, y: 3 }, outward: :west }
  expect small_layout.way_in(small_layout.site.grown(4)) == line((-1, 3), (-5, 3))
  expect small_layout.way_in(small_layout.site) == [Square { x: -1, y: 3 }]
}
