// The rooms that anyone can find, and how they're joined. Nothing here is secret.
import ./grid { Area, Direction, Floor, Square, floor_count }
import ./link { Link, is_outside, is_unbroken }
import ./rock { Rock, dig_link }
import ./room { Room }

// `rooms` is in the order of discovery. The entrance runs from inside the first one to the outside,
// and each of the others has a main link, by which it's first reached. A loop is any other link.
pub data Layout {
  site: Area,
  rooms: List<Room>,
  entrance: List<Square>,
  main_links: List<Link>,
  loops: List<Link> = [],
}
  where not rooms.any(Room.is_secret)
    and leads_outside(entrance, rooms, site)
    and reach_every_room(main_links, rooms)
    and loops.all(link => link.joins(rooms))

// Whether the entrance can be walked from the first room, on the top floor, to beyond the site.
fn leads_outside(entrance: [Square], rooms: [Room], site: Area) -> Bool {
  first = rooms.first() else return false
  first.floor == 0
    and entrance.size >= 2
    and first.has(entrance[0])
    and not site.has(entrance[entrance.size - 1])
    and is_unbroken(entrance)
    and entrance[1..].all(square => is_outside(rooms, 0, square))
}

// Whether each room after the first can be walked to from an earlier one.
pub fn reach_every_room(main_links: [Link], rooms: [Room]) -> Bool {
  for i, link in main_links {
    if not (link.from <= i and link.to == i + 1 and link.joins(rooms)) { return false }
  }

  rooms.size == main_links.size + 1
}

// The entrance's last square, and the direction that leads away from the dungeon there.
pub data Mouth { square: Square, outward: Direction }

pub fn mouth_of(entrance: [Square]) -> Mouth {
  last = entrance.size - 1
  Mouth { square: entrance[last], outward: entrance[last - 1].direction_to(entrance[last]) }
}

// The way in is the party's approach from outside. These are the squares down the middle of it,
// from the mouth straight out to just past the edge of this ground.
fn Layout.way_in(self, ground: Area) -> List<Square> {
  Mouth { square, outward } = mouth_of(@entrance)
  var squares = List<Square>(), at = square
  while ground.grown(1).has(at) {
    squares.push(at)
    at = at.step(outward)
  }

  squares
}

pub fn Layout.links(self) -> List<Link> { @main_links + @loops }

// The rooms that have only one way out. The first room isn't one, since it also has the entrance.
pub fn Layout.dead_ends(self) -> Int {
  onward = @main_links.map(link => link.from) + @loops.flat_map(link => [link.from, link.to])
  @main_links.count(link => not onward.has(link.to))
}

pub fn Layout.positions_on(self, floor: Floor) -> List<Int> {
  List.filled_by(@rooms.size, i => Int(i)).filter(i => @rooms[i].floor == floor)
}

// Three floors of this ground with the whole layout dug out of them, ready for more. The way in is
// dug too. Nothing can be dug next to what's there already, so its one line keeps three clear.
pub fn Layout.excavate(self, ground: Area) -> List<Rock> {
  var floors = break_ground(ground, @rooms)
  floors[0].dig_corridor(@entrance)
  for square in @way_in(ground) { floors[0].dig(Area.of(square)) }
  for link in @links() { dig_link(edit floors, link) }
  floors
}

// Three floors that have only these rooms so far.
pub fn break_ground(site: Area, rooms: [Room]) -> List<Rock> {
  var floors = List.filled(floor_count, Rock(site))
  for room in rooms { floors[room.floor].dig(room.area) }
  floors
}
