// The outlines of rooms and corridors. They all run clockwise, so that where two overlap they're
// filled as one, and so that the rock is always on the left.
import ../rules/grid { Square }
import ../rules/room { Room }
import ./geometry { Point, at, bearing, center_of, center_of_area, crossings, heading, noise }
import ./pen { Layer, hundredths }

pub const corridor_half_width = 0.44

pub fn room_outline(room: Room) -> List<Point> {
  (across, down) = (F64(room.area.width) / 2.0, F64(room.area.height) / 2.0)
  cut = F64(room.corner_cut())
  offsets = match room.shape {
    :hall => mirrored([at(across, down)])
    :octagon => mirrored([at(across, down - cut), at(across - cut, down)])
    :cross =>
      mirrored([at(across, down - cut), at(across - cut, down - cut), at(across - cut, down)])
    :round => around(40).map(way => at(way.x * across, way.y * down))
    :cave => cavern(across, down, room.seed)
  }

  unsteady(
    offsets.map(offset => center_of_area(room.area).moved(offset, 1.0)),
    is_rough: room.shape == :cave,
  )
}

// A whole outline from its bottom right quarter.
fn mirrored(quarter: [Point]) -> List<Point> {
  half = quarter + quarter.reversed().map(point => at(-point.x, point.y))
  half + half.map(point => at(-point.x, -point.y))
}

fn around(count: Int) -> List<Point> { List.filled_by(count, i => bearing(F64(i) / F64(count))) }

// An oval that bulges unevenly into its corners. The middle of each wall stays put, for the doors.
fn cavern(across: F64, down: F64, seed: Int) -> List<Point> {
  var points = List<Point>()
  for i, way in around(36) {
    bulge = 0.9 * noise(i / 9, 0, seed) + 0.45 * noise(i / 2, 1, seed) - 0.25
    reach = 1.0 + bulge * (1.0 / max(way.x.abs(), way.y.abs()) - 1.0)
    points.push(at(way.x * across * reach, way.y * down * reach))
  }

  points
}

// It runs from the center of the first square to the center of the last.
pub fn corridor_outline(squares: [Square], is_rough: Bool) -> List<Point> {
  unsteady(left_wall(squares) + left_wall(squares.reversed()), is_rough: is_rough)
}

fn left_wall(squares: [Square]) -> List<Point> {
  sides = List.filled_by(
    squares.size - 1,
    i => heading(squares[i].direction_to(squares[i + 1])).leftward(),
  )
  List.filled_by(squares.size, i => {
    (before, after) = (sides[max(i - 1, 0)], sides[min(i, sides.size - 1)])
    point = center_of(squares[i]).moved(before, corridor_half_width)
    if before == after { point } else { point.moved(after, corridor_half_width) }
  })
}

// Redraws an outline as a hand would, with a tremor at every half square.
fn unsteady(outline: [Point], is_rough: Bool = false) -> List<Point> {
  tremor = if is_rough { 0.24 } else { 0.04 }
  var points = List<Point>()
  for i, corner in outline {
    side = outline[(i + 1) % outline.size].minus(corner)
    parts = max(hundredths(side.length()) / 50, 1)
    for part in 0..parts {
      point = corner.moved(side, F64(part) / F64(parts))
      (x, y) = (hundredths(point.x), hundredths(point.y))
      points.push(point.moved(at(noise(x, y, 1) - 0.5, noise(x, y, 2) - 0.5), tremor))
    }
  }

  points
}

// The lines between squares, wherever they're inside an outline.
pub fn rule_grid(edit layer: Layer, outline: [Point]) {
  for span in row_lines(outline) { layer.line(span) }
  for span in row_lines(transposed(outline)) { layer.line(transposed(span)) }
}

fn transposed(points: [Point]) -> List<Point> { points.map(point => at(point.y, point.x)) }

fn row_lines(outline: [Point]) -> List<List<Point>> {
  heights = outline.map(point => hundredths(point.y))
  (some(top), some(bottom)) = (heights.min(), heights.max()) else return []
  var spans = List<List<Point>>()
  for row in (top + 30).ceil_div(100)..=(bottom - 30).floor_div(100) {
    for ends in crossings(outline, F64(row)).chunks(2) {
      spans.push(ends.map(x => at(x, F64(row))))
    }
  }

  spans
}
