import ../rules/grid { Area }
import ../rules/room { Shape }
import ../rules/samples { line }
import ./geometry { surrounds }

type Side = Int where 5 <= it <= 10

test "a room's walls go round its doorways and usable squares, and nothing outside it" (
  shape: Shape,
  width: Side,
  height: Side,
  seed: u16,
) {
  room = Room { floor: 0, area: Area { left: -3, top: 4, width, height }, shape, kind: :nest, seed }
  outline = room_outline(room)
  inside = room.usable_squares() + room.doorways().map(doorway => doorway.inside)
  expect inside.all(square => surrounds(outline, center_of(square)))
  for square in room.area.grown(1).squares() {
    expect room.area.has(square) or not surrounds(outline, center_of(square))
  }
}

test "a corridor's walls go round just its own squares" (is_rough: Bool) {
  squares = line((0, 0), (3, 0)) + line((3, 1), (3, 3)) + line((4, 3), (6, 3))
  outline = corridor_outline(squares, is_rough)
  for square in Area { left: 1, top: -1, width: 5, height: 6 }.squares() {
    expect surrounds(outline, center_of(square)) == squares.has(square)
  }
}

test "grid lines stay inside the walls" {
  outline: List<Point> = [at(0.0, 0.0), at(3.0, 0.0), at(3.0, 2.0), at(0.0, 2.0)]
  var layer = Layer { pen: :grid }
  rule_grid(edit layer, outline)
  expect layer.path == "M0 100L300 100M100 0L100 200M200 0L200 200"
}
