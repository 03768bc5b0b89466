// The corridors and stairs between rooms, and what it takes for one to be walkable.
import ./grid { Floor, Square }
import ./room { Doorway, Room }

// A corridor's first and last squares are inside the rooms that it joins. Stairs have just one
// square, which serves both floors, so their two ends can't drift apart.
pub type Way = corridor(List<Square>) | stairs(Square)

// `from` and `to` are positions in a list of rooms. For stairs, `from` and `floor` are at the top.
pub data Link { from: Int, to: Int, floor: Floor, way: Way }

pub fn Link.is_stairs(self) -> Bool { @way is :stairs(_) }

pub fn Link.corridor(self) -> List<Square>? {
  if @way is :corridor(squares) { squares } else { none }
}

pub fn Link.is_between(self, a: Int, b: Int) -> Bool {
  (@from, @to) == (a, b) or (@from, @to) == (b, a)
}

// Its squares, starting from the end that's in this room.
pub fn Link.squares_from(self, position: Int) -> List<Square> {
  match @way {
    :stairs(square) => [square]
    :corridor(squares) => if @from == position { squares } else { squares.reversed() }
  }
}

// The doorway by which it leaves this room. Stairs have none.
pub fn Link.doorway_in(self, position: Int) -> Doorway? {
  :corridor(squares) = @way else return none
  (near, far) = ends(squares)
  if @from == position { near } else { far }
}

// The doorways at the start and the end of a corridor.
pub fn ends(squares: [Square]) -> (Doorway, Doorway) {
  last = squares.size - 1
  (
    Doorway { inside: squares[0], facing: squares[0].direction_to(squares[1]) },
    Doorway { inside: squares[last], facing: squares[last].direction_to(squares[last - 1]) },
  )
}

// Whether someone who takes this link steps on the given square of a corridor.
pub fn Link.passes(self, floor: Floor, square: Square) -> Bool {
  @floor == floor and @way is :corridor(squares) and squares.has(square)
}

// Whether someone can really walk from one of its rooms to the other, a square at a time.
pub fn Link.joins(self, rooms: [Room]) -> Bool {
  from = rooms.get(@from) else return false
  to = rooms.get(@to) else return false
  if from.floor != @floor { return false }

  match @way {
    :stairs(square) => to.floor == @floor + 1 and from.has(square) and to.has(square)
    :corridor(squares) => to.floor == @floor
      and squares.size >= 3
      and from.has(squares[0])
      and to.has(squares[squares.size - 1])
      and is_unbroken(squares)
      and squares[1..squares.size - 1].all(square => is_outside(rooms, @floor, square))
  }
}

pub fn is_unbroken(squares: [Square]) -> Bool {
  for i in 1..squares.size {
    if squares[i - 1].distance(squares[i]) != 1 { return false }
  }

  true
}

pub fn is_outside(rooms: [Room], floor: Floor, square: Square) -> Bool {
  not rooms.any(room => room.floor == floor and room.area.has(square))
}
