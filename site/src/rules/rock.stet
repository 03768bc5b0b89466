// One floor while it's being dug. Everything keeps a square of rock between itself and its
// neighbors, so the only ways between rooms are the ones that were asked for.
import ./grid { Area, Square }
import ./link { Link }
import ./room { Doorway, Room }

pub type Rock {
  pub readonly site: Area,
  // For each square of the site, how many rooms and corridor squares are on it or next to it.
  crowding: List<Int>,
  // The squares inside rooms that have stairs on them or a door beside them.
  taken: List<Square> = [],
}

pub fn Rock.new(site: Area) -> Rock {
  Rock { site, crowding: List.filled(site.width * site.height, 0) }
}

// A square's position in a list that has an item for each square of the site.
pub fn Rock.index(self, square: Square) -> Int {
  (square.y - @site.top) * @site.width + square.x - @site.left
}

// Whether the square is on the site, and exactly this many dug things are on it or next to it.
pub fn Rock.has_neighbors(self, square: Square, count: Int) -> Bool {
  @site.has(square) and @crowding[@index(square)] == count
}

pub fn Rock.has_space_for(self, area: Area) -> Bool {
  for y in area.top..area.bottom() {
    for x in area.left..area.right() {
      if not @has_neighbors(Square { x, y }, 0) { return false }
    }
  }

  true
}

pub fn Rock.free_doorways(self, room: Room) -> List<Doorway> {
  room.doorways().filter(doorway => not @taken.has(doorway.inside))
}

pub fn Rock.free_squares(self, room: Room) -> List<Square> {
  room.usable_squares().filter(square => not @taken.has(square))
}

pub fn Rock.dig(edit self, area: Area) {
  for square in area.grown(1).squares() {
    if @site.has(square) { @crowding[@index(square)] += 1 }
  }
}

pub fn Rock.dig_corridor(edit self, squares: [Square]) {
  last = squares.size - 1
  @taken.extend([squares[0], squares[last]])
  for square in squares[1..last] { @dig(Area.of(square)) }
}

pub fn dig_link(edit floors: [Rock], link: Link) {
  match link.way {
    :stairs(square) => {
      floors[link.floor].taken.push(square)
      floors[link.floor + 1].taken.push(square)
    }
    :corridor(squares) => floors[link.floor].dig_corridor(squares)
  }
}

// Finds a square for stairs that's free in both rooms, and out of the way of their centers.
pub fn find_stairwell(floors: [Rock], upper: Room, lower: Room) -> Square? {
  if not upper.area.touches(lower.area) { return none }
  below = floors[lower.floor].free_squares(lower)
  shared = floors[upper.floor].free_squares(upper).filter(square => below.has(square))
  shared.max_by(
    square => min(square.distance(upper.area.middle()), square.distance(lower.area.middle()))
  )
}
