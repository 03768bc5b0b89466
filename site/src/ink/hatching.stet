// The hatching round the walls. The whole sheet is divided into irregular cells, each with its own
// slant, and the cells that lie near a wall are inked.
import ./geometry { Point, at, bearing, noise }
import ./pen { Layer, hundredths }

const cell_size = 0.62
const stroke_spacing = 0.16

data Cell { column: Int, row: Int }

pub fn hatch(edit layer: Layer, outlines: [List<Point>], seed: Int) {
  for cell in cells_near(outlines, seed) { ink_cell(edit layer, cell, seed) }
}

fn Cell.center(self, seed: Int) -> Point {
  at(
    (F64(@column) + 0.15 + 0.7 * noise(@column, @row, seed)) * cell_size,
    (F64(@row) + 0.15 + 0.7 * noise(@column, @row, seed + 1)) * cell_size,
  )
}

fn Cell.neighbors(self) -> List<Cell> {
  [(-1, -1), (0, -1), (1, -1), (-1, 0), (1, 0), (-1, 1), (0, 1), (1, 1)].map(((dx, dy)) => Cell {
    column: @column + dx,
    row: @row + dy,
  })
}

fn cell_at(point: Point) -> Cell {
  size = hundredths(cell_size)
  Cell { column: hundredths(point.x).floor_div(size), row: hundredths(point.y).floor_div(size) }
}

fn cells_near(outlines: [List<Point>], seed: Int) -> Set<Cell> {
  var cells = Set<Cell>()
  for outline in outlines {
    for i, point in outline {
      side = outline[(i + 1) % outline.size].minus(outline[(i + outline.size - 1) % outline.size])
      probe = point.moved(side.leftward(), 0.25 / side.length())
      under = cell_at(probe)
      cells.add(under)
      for cell in under.neighbors() {
        if not cells.has(cell) and cell.center(seed).minus(probe).length() < 0.55 {
          cells.add(cell)
        }
      }
    }
  }

  cells
}

fn ink_cell(edit layer: Layer, cell: Cell, seed: Int) {
  center = cell.center(seed)
  rivals = cell.neighbors().map(other => other.center(seed).minus(center))

  // The steady part of the slant keeps a cell from matching the ones beside it.
  slant =
    F64(cell.column) * 0.19 + F64(cell.row) * 0.31 + 0.14 * noise(cell.column, cell.row, seed + 2)
  along = bearing(slant)
  for stroke in -2..=2 {
    offset = at(0.0, 0.0).moved(along.leftward(), F64(stroke) * stroke_spacing)
    (from, to) = own_stretch(offset, along, rivals)
    middle = center.moved(offset, 1.0)
    if to - from > 0.14 {
      layer.line([middle.moved(along, from), middle.moved(along, to)])
    }
  }
}

// The stretch of a line that's nearer to the origin than to any of the rivals.
fn own_stretch(through: Point, along: Point, rivals: [Point]) -> (F64, F64) {
  var from = -cell_size, to = cell_size
  for rival in rivals {
    approach = along.dot(rival)
    border = (rival.dot(rival) / 2.0 - through.dot(rival)) / approach
    if approach > 0.0 { to = min(to, border) } else if approach < 0.0 { from = max(from, border) }
  }

  (from, to)
}
