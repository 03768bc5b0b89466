// A room, and the squares of it that doors and stairs can use.
import json { Json }
import ./grid { Area, Direction, Floor, Square }
import ./kinds { Kind }

pub type Shape = hall | octagon | cross | round | cave
pub Shape is Json

// A room holds all that's needed to draw and describe it, so a pinned one is the same in every
// dungeon. Its `seed` picks the small things, such as the lie of its rubble.
pub data Room is Json {
  floor: Floor,
  area: Area,
  shape: Shape,
  kind: Kind,
  seed: u16,
  // Where its top left corner was when it was first dug, if it's somewhere else now.
  first_corner: Square? = none,
}

pub fn Room.moved_to(self, corner: Square) -> Room {
  claim result.area.corner() == corner and result.is_same(self)

  first = @first_corner else @area.corner()
  Room {
    ..self,
    area: Area { ..@area, left: corner.x, top: corner.y },
    first_corner: if corner == first { none } else { first },
  }
}

pub fn Room.as_first_dug(self) -> Room { @moved_to(@first_corner else return self) }

// Whether the two are one room, though it may have moved.
pub fn Room.is_same(self, other: Room) -> Bool {
  @seed == other.seed
    and (@floor, @shape, @kind) == (other.floor, other.shape, other.kind)
    and (@area.width, @area.height) == (other.area.width, other.area.height)
    and (@first_corner else @area.corner()) == (other.first_corner else other.area.corner())
}

// A place for a door: a square just inside the wall, and the way out from it.
pub data Doorway { inside: Square, facing: Direction }

pub fn Doorway.outside(self) -> Square { @inside.step(@facing) }

pub fn Room.is_secret(self) -> Bool { @kind.setting == :hidden }

pub fn open_rooms(rooms: [Room]) -> List<Room> {
  claim every room: Room {
    result.has(room) == (rooms.has(room) and not room.is_secret())
  }

  rooms.filter(room => not room.is_secret())
}

// The side of the block that the room's shape takes from each corner of its area.
pub fn Room.corner_cut(self) -> Int {
  if @shape == :hall { 0 } else if min(@area.width, @area.height) < 7 { 1 } else { 2 }
}

pub fn Room.has(self, square: Square) -> Bool {
  from_side = min(square.x - @area.left, @area.right() - 1 - square.x)
  from_end = min(square.y - @area.top, @area.bottom() - 1 - square.y)
  @area.has(square) and max(from_side, from_end) >= @corner_cut()
}

pub fn Room.touches(self, other: Room) -> Bool {
  @floor == other.floor and @area.touches(other.area)
}

pub fn Room.is_curved(self) -> Bool { @shape is :round | :cave }

// Whether the square is in the room, and no wall cuts across it.
pub fn Room.has_whole(self, square: Square) -> Bool {
  @has(square) and (not @is_curved() or @area.grown(-1).has(square))
}

// How far a square is from the room's center, across and down, in half squares.
fn Room.offset(self, square: Square) -> (Int, Int) {
  (
    (2 * (square.x - @area.left) + 1 - @area.width).abs(),
    (2 * (square.y - @area.top) + 1 - @area.height).abs(),
  )
}

// The whole squares, apart from those in the center, where the room's number is written.
pub fn Room.usable_squares(self) -> List<Square> {
  @area.squares().filter(square => {
    (across, down) = @offset(square)
    @has_whole(square) and max(across, down) > 1
  })
}

// Two digits are wider than a square, so they can run into the squares on either side.
pub fn Room.is_beside_number(self, square: Square) -> Bool {
  (across, down) = @offset(square)
  across <= 2 and down <= 1
}

// How far a doorway is from the middle of its wall, in half squares.
pub fn Room.off_center(self, doorway: Doorway) -> Int {
  (across, down) = @offset(doorway.inside)
  if doorway.facing.dx == 0 { across } else { down }
}

// A curved wall only meets a corridor squarely at its middle.
pub fn Room.doorways(self) -> List<Doorway> {
  var all = List<Doorway>()
  for x in @area.left..@area.right() {
    all.push(Doorway { inside: Square { x, y: @area.top }, facing: :north })
    all.push(Doorway { inside: Square { x, y: @area.bottom() - 1 }, facing: :south })
  }

  for y in @area.top..@area.bottom() {
    all.push(Doorway { inside: Square { x: @area.left, y }, facing: :west })
    all.push(Doorway { inside: Square { x: @area.right() - 1, y }, facing: :east })
  }

  all.filter(doorway => @has(doorway.inside) and (not @is_curved() or @off_center(doorway) <= 1))
}
