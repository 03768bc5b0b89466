// The pens that a map is drawn with, and the strokes that they make.
import ./geometry { Point }

const ink: Literal = "#26201a"
const paper: Literal = "#fffdf7"

// Widths are in hundredths of a square, as are all the numbers in a path.
pub table Pen  | fill: Literal | stroke: Literal | width: Int | dashes: Literal {
  wash         | "none"        | "#e3dac6"       | 110        | "none"
  hatching     | "none"        | ink             | 4          | "none"
  wall         | "none"        | ink             | 28         | "none"
  floor        | paper         | "none"          | 0          | "none"
  secret_floor | "#e4d7f3"     | "none"          | 0          | "none"
  grid         | "none"        | "#b9b09f"       | 3          | "9 11"
}

// All that one pen draws, as an SVG path.
pub data Layer { key pen: Pen, path: Text = "" }

pub fn hundredths(squares: F64) -> Int {
  (squares * 100.0).round().to_int() else panic("a point is off the paper")
}

fn coordinates(point: Point) -> Text { "{hundredths(point.x)} {hundredths(point.y)}" }

pub fn Layer.line(edit self, points: [Point]) {
  for i, point in points {
    @path.add(if i == 0 { "M" } else { "L" })
    @path.add(coordinates(point))
  }
}

pub fn Layer.shape(edit self, points: [Point]) {
  @line(points)
  @path.add("Z")
}

pub fn shapes(pen: Pen, outlines: [List<Point>]) -> Layer {
  var layer = Layer { pen }
  for outline in outlines { layer.shape(outline) }
  layer
}
