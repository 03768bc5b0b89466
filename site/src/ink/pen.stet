// The pens that a map is drawn with, and the strokes that they make.
import ./geometry { Point, at }

const ink: Literal = "#26201a"
pub const paper: Literal = "#fffdf7"
const stair_blue: Literal = "#1d5a85"
const lock_red: Literal = "#a3271c"
const party_orange: Literal = "#c4600a"

// Widths are in hundredths of a square, as are all the numbers in a path.
pub table Pen  | fill: Literal | stroke: Literal | width: Int | dashes: Literal {
  wash         | "none"        | "#e3dac6"       | 110        | "none"
  hatching     | "none"        | ink             | 4          | "none"
  clearing     | paper         | "none"          | 0          | "none"
  wall         | "none"        | ink             | 28         | "none"
  stub_floor   | "#fbe3c4"     | "none"          | 0          | "none"
  secret_floor | "#e4d7f3"     | "none"          | 0          | "none"
  floor        | paper         | "none"          | 0          | "none"
  grid         | "none"        | "#b9b09f"       | 3          | "9 11"
  water        | "#d5e6ea"     | ink             | 5          | "none"
  object       | paper         | ink             | 5          | "none"
  detail       | "none"        | ink             | 4          | "none"
  solid        | ink           | "none"          | 0          | "none"
  entered      | "none"        | party_orange    | 8          | "none"
  latest       | party_orange  | paper           | 8          | "none"
  onward       | "none"        | party_orange    | 10         | "none"
  door         | paper         | ink             | 7          | "none"
  locked_door  | lock_red      | ink             | 7          | "none"
  secret_door  | "none"        | ink             | 13         | "none"
  stairs_down  | "#dcebf5"     | stair_blue      | 7          | "none"
  stairs_up    | "#dcebf5"     | stair_blue      | 7          | "none"
  signpost     | stair_blue    | paper           | 5          | "none"
  shackle      | "none"        | lock_red        | 13         | "none"
  padlock      | lock_red      | paper           | 5          | "none"
  brass        | "#f2c14b"     | ink             | 5          | "none"
}

pub const typeface: Literal = "Palatino, Palatino Linotype, Times New Roman, serif"

pub table Lettering | size: Int | color: Literal | halo: Int {
  room_number       | 105       | ink            | 22
  secret_mark       | 85        | "#5c2f96"      | 0
  stair_sign        | 52        | paper          | 0
  lock_letter       | 64        | paper          | 0
  key_letter        | 56        | ink            | 0
  notice            | 120       | "#6b6050"      | 0
  ruler             | 38        | "#857a68"      | 0
}

// A label that's reversed is pale on a dark mark, and has no halo to hide that.
pub data Label { at: Point, text: Text, lettering: Lettering, is_reversed: Bool = false }

pub fn Label.color(self) -> Literal {
  if @is_reversed { paper } else { @lettering.color }
}

pub fn Label.halo(self) -> Int {
  if @is_reversed { 0 } else { @lettering.halo }
}

// All that one pen draws, as an SVG path.
pub data Layer { key pen: Pen, path: Text = "" }

pub fn hundredths(squares: F64) -> Int {
  (squares * 100.0).round().to_int() else panic("a point is off the paper")
}

fn coordinates(point: Point) -> Text { "{hundredths(point.x)} {hundredths(point.y)}" }

pub fn Layer.line(edit self, points: [Point]) {
  for i, point in points {
    @path.add(if i == 0 { "M" } else { "L" })
    @path.add(coordinates(point))
  }
}

pub fn Layer.shape(edit self, points: [Point]) {
  @line(points)
  @path.add("Z")
}

pub fn Layer.circle(edit self, center: Point, radius: F64) {
  r = hundredths(radius)
  @line([at(center.x - radius, center.y)])
  @path.add("a{r} {r} 0 1 1 {2 * r} 0a{r} {r} 0 1 1 {-2 * r} 0")
}

// A drawing in progress. Its layers lie in the order of the pens, whichever is used first.
pub type Sheet { layers: List<Layer>, pub readonly labels: List<Label> = [] }

pub fn Sheet.new() -> Sheet { Sheet { layers: Pen.all.map(pen => Layer { pen }) } }

pub fn Sheet.pen(self, pen: Pen) -> edit Layer { @layers[Int(pen)] }

pub fn Sheet.write(
  edit self,
  text: Str,
  lettering: Lettering,
  center: Point,
  is_reversed: Bool = false,
) {
  @labels.push(Label { at: center, text, lettering, is_reversed })
}

pub fn Sheet.used_layers(self) -> List<Layer> { @layers.filter(layer => not layer.path.is_empty()) }
