import ../rules/samples { hall }
import ./walls { room_outline }

test "hatching follows every wall, and stays close to it" (seed: u32) {
  outline = room_outline(hall(0, -2, -2, :kitchen))
  centers = cells_near([outline], seed).keys().map(cell => cell.center(seed))
  expect outline.all(point => centers.any(center => center.minus(point).length() < 0.8))
  expect centers.all(center => outline.any(point => center.minus(point).length() < 1.0))
}

test "a stroke stops halfway to the next cell" {
  expect own_stretch(at(0.0, 0.0), at(1.0, 0.0), [at(1.0, 0.0), at(-0.5, 0.0), at(0.0, 1.0)])
    == (-0.25, 0.5)
}
