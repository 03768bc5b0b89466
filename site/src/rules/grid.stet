// The squared paper that all three floors share. A square has the same x and y on every floor.
import json { Json }

pub const floor_count = 3

// Floor 0 is the top one.
pub type Floor = Int where 0 <= it < floor_count

pub table Direction | dx: Int | dy: Int {
  north             | 0       | -1
  east              | 1       | 0
  south             | 0       | 1
  west              | -1      | 0
}

pub data Square is Json { x: Int, y: Int }

pub fn Square.step(self, direction: Direction) -> Square {
  Square { x: @x + direction.dx, y: @y + direction.dy }
}

pub fn Square.distance(self, other: Square) -> Int { (@x - other.x).abs() + (@y - other.y).abs() }

// The squares that are just this far away, from north to south, and in each row from west to east.
pub fn Square.ring(self, distance: Int) -> List<Square> {
  var squares = List<Square>()
  for down in -distance..=distance {
    across = distance - down.abs()
    squares.push(Square { x: @x - across, y: @y + down })
    if across > 0 { squares.push(Square { x: @x + across, y: @y + down }) }
  }

  squares
}

// The direction of a square that's in the same row or column.
pub fn Square.direction_to(self, other: Square) -> Direction {
  if other.x != @x {
    return if other.x > @x { :east } else { :west }
  }

  if other.y > @y { :south } else { :north }
}

// A block of squares. Its right and bottom are just outside it.
pub data Area is Json { left: Int, top: Int, width: Int, height: Int }

pub fn Area.of(square: Square) -> Area {
  Area { left: square.x, top: square.y, width: 1, height: 1 }
}

pub fn Area.right(self) -> Int { @left + @width }
pub fn Area.bottom(self) -> Int { @top + @height }
pub fn Area.corner(self) -> Square { Square { x: @left, y: @top } }
pub fn Area.middle(self) -> Square { Square { x: @left + @width / 2, y: @top + @height / 2 } }

pub fn Area.has(self, square: Square) -> Bool {
  @left <= square.x < @right() and @top <= square.y < @bottom()
}

pub fn Area.encloses(self, other: Area) -> Bool {
  @left <= other.left
    and other.right() <= @right()
    and @top <= other.top
    and other.bottom() <= @bottom()
}

pub fn Area.grown(self, margin: Int) -> Area {
  Area {
    left: @left - margin,
    top: @top - margin,
    width: @width + 2 * margin,
    height: @height + 2 * margin,
  }
}

// Whether the two overlap or meet, even at a corner.
pub fn Area.touches(self, other: Area) -> Bool {
  @left <= other.right()
    and other.left <= @right()
    and @top <= other.bottom()
    and other.top <= @bottom()
}

// The number of columns and rows that lie between the two.
pub fn Area.gap(self, other: Area) -> Int {
  across = max(@left - other.right(), other.left - @right())
  down = max(@top - other.bottom(), other.top - @bottom())
  max(across, 0) + max(down, 0)
}

pub fn Area.squares(self) -> List<Square> {
  var squares = List<Square>()
  for y in @top..@bottom() {
    for x in @left..@right() { squares.push(Square { x, y }) }
  }

  squares
}
