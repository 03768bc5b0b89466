// The rooms that anyone can find, and how they're joined. Nothing here is secret.
import ./grid { Area, Direction, Floor, Square, floor_count }
import ./link { Link, is_outside, is_unbroken }
import ./rock { Rock, dig_link }
import ./room { Room }

// `rooms` is in the order of discovery. The entrance runs from inside the first one to the outside,
// and each of the others has a main link, by which it's first reached. A loop is any other link.
pub data Layout {
  site: Area,
  rooms: List<Room>,
  entrance: List<Square>,
  main_links: List<Link>,
  loops: List<Link> = [],
}
  where not rooms.any(Room.is_secret)
    and leads_outside(entrance, rooms, site)
    and reach_every_room(main_links, rooms)
    and loops.all(link => link.joins(rooms))

// Whether the entrance can be walked from the first room, on the top floor, to beyond the site.
fn leads_outside(entrance: [Square], rooms: [Room], site: Area) -> Bool {
  first = rooms.first() else return false
  first.floor == 0
    and entrance.size >= 2
    and first.has(entrance[0])
    and not site.has(entrance[entrance.size - 1])
    and is_unbroken(entrance)
    and entrance[1..].all(square => is_outside(rooms, 0, square))
}

// Whether each room after the first can be walked to from an earlier one.
pub fn reach_every_room(main_links: [Link], rooms: [Room]) -> Bool {
  for i, link in main_links {
    if not (link.from <= i and link.to == i + 1 and link.joins(rooms)) { return false }
  }

  rooms.size == main_links.size + 1
}

// The entrance's last square, and the way out from it.
pub fn Layout.mouth(self) -> (Square, Direction) {
  last = @entrance.size - 1
  (@entrance[last], @entrance[last - 1].direction_to(@entrance[last]))
}

pub fn Layout.links(self) -> List<Link> { @main_links + @loops }

// The rooms that have only one way out. The first room isn't one, since it also has the entrance.
pub fn Layout.dead_ends(self) -> Int {
  onward = @main_links.map(link => link.from) + @loops.flat_map(link => [link.from, link.to])
  @main_links.count(link => not onward.has(link.to))
}

pub fn Layout.positions_on(self, floor: Floor) -> List<Int> {
  List.filled_by(@rooms.size, i => Int(i)).filter(i => @rooms[i].floor == floor)
}

// The three floors with all of this dug out of them, ready for more.
pub fn Layout.excavate(self, ground: Area? = none) -> List<Rock> {
  var floors = break_ground(ground else @site, @rooms)
  floors[0].dig_corridor(@entrance)

  // On wider ground, the way in goes straight on from the entrance's mouth to the edge.
  if ground is some(wider) {
    (mouth, outward) = @mouth()
    var at = mouth
    while wider.grown(1).has(at) {
      floors[0].dig(Area.of(at))
      at = at.step(outward)
    }
  }

  for link in @links() { dig_link(edit floors, link) }
  floors
}

// Three floors that have only these rooms so far.
pub fn break_ground(site: Area, rooms: [Room]) -> List<Rock> {
  var floors = List.filled(floor_count, Rock(site))
  for room in rooms { floors[room.floor].dig(room.area) }
  floors
}
