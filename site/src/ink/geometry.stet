// Points and outlines, measured in squares.
import ../rules/grid { Area, Direction, Square }

pub const full_turn = 6.283185307179586

pub data Point { x: F64, y: F64 }

pub const east = Point { x: 1.0, y: 0.0 }
pub const south = Point { x: 0.0, y: 1.0 }

pub fn at(x: F64, y: F64) -> Point { Point { x, y } }
pub fn center_of(square: Square) -> Point { at(F64(square.x) + 0.5, F64(square.y) + 0.5) }
pub fn heading(direction: Direction) -> Point { at(F64(direction.dx), F64(direction.dy)) }

pub fn center_of_area(area: Area) -> Point {
  at(F64(area.left) + F64(area.width) / 2.0, F64(area.top) + F64(area.height) / 2.0)
}

// The direction that's this fraction of a turn clockwise from east.
pub fn bearing(turns: F64) -> Point { at((turns * full_turn).cos(), (turns * full_turn).sin()) }

pub fn Point.moved(self, direction: Point, distance: F64) -> Point {
  at(@x + direction.x * distance, @y + direction.y * distance)
}

pub fn Point.minus(self, other: Point) -> Point { at(@x - other.x, @y - other.y) }
pub fn Point.dot(self, other: Point) -> F64 { @x * other.x + @y * other.y }
pub fn Point.length(self) -> F64 { @dot(self).sqrt() }

// The direction to the left of someone who's facing this way.
pub fn Point.leftward(self) -> Point { at(@y, -@x) }

// A number from 0 to 1 that depends on its arguments alone. The ink uses this in place of dice, so
// that drawing one thing never changes the look of another.
pub fn noise(x: Int, y: Int, salt: Int) -> F64 {
  var hash =
    u32.wrap(x) *% 374_761_393 +% u32.wrap(y) *% 668_265_263 +% u32.wrap(salt) *% 2_246_822_519
  hash = (hash ^ (hash >> 15)) *% 2_246_822_507
  hash = (hash ^ (hash >> 13)) *% 3_266_489_909
  F64(hash ^ (hash >> 16)) / 4_294_967_296.0
}

// The corners of a rectangle, clockwise. It reaches `length` each way along `direction`.
pub fn rectangle(center: Point, direction: Point, length: F64, breadth: F64) -> List<Point> {
  [(-length, breadth), (length, breadth), (length, -breadth), (-length, -breadth)].map(
    ((along, across)) => center.moved(direction, along).moved(direction.leftward(), across)
  )
}

// Where an outline crosses the horizontal line at `y`, from left to right.
pub fn crossings(outline: [Point], y: F64) -> List<F64> {
  var found = List<F64>()
  for i, a in outline {
    b = outline[(i + 1) % outline.size]
    if (a.y < y) != (b.y < y) { found.push(a.x + (b.x - a.x) * (y - a.y) / (b.y - a.y)) }
  }

  found.sort_with((a, b) => a < b)
  found
}

pub fn surrounds(outline: [Point], point: Point) -> Bool {
  crossings(outline, point.y).count(x => x < point.x) % 2 == 1
}
