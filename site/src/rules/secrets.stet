// Secret rooms and passages. They're dug last, into whatever rock is left, so that nothing else in
// the dungeon is shaped by them.
import random { Rng }
import ./grid { Area, Floor, Square, floor_count }
import ./layout { Layout }
import ./link { Link }
import ./loops { find_link, unjoined_pairs }
import ./recipe { largest_site }
import ./rock { Rock, dig_link }
import ./room { Room }
import ./sketch
import ./tunnel { find_corridor }

pub type SecretCount = Int where 0 <= it <= 9

const tries_for_a_room = 80
const tries_for_the_pins = 6

// How many squares longer than the gap between the rooms a passage to a pinned one may be.
const longest_detour = 40

// Each secret is one passage. It runs from an open room either to another, or to a secret room. The
// secret rooms' positions carry on from those of the layout's.
pub data Secrets { rooms: List<Room> = [], passages: List<Link> = [] }

// Whether each passage can be walked from an open room to its other end, and each room has one.
pub fn Secrets.are_joined_to(self, layout: Layout) -> Bool {
  rooms = layout.rooms + @rooms
  for position in layout.rooms.size..rooms.size {
    if not @passages.any(link => link.to == position) { return false }
  }

  @passages.all(
    link => link.from < layout.rooms.size and not link.is_stairs() and link.joins(rooms)
  )
}

// All the ground that they take up.
pub fn Secrets.areas(self) -> List<Area> {
  squares = @passages.flat_map(link => link.corridor() else [])
  @rooms.map(room => room.area) + squares.map(Area.of)
}

type Burrow { floors: List<Rock>, secrets: Secrets = Secrets {} }

// Digs the pinned rooms, and then as many more secrets as fit, up to `count`. A pinned room that
// can't be joined up is left out, since no secret may cost the players their map.
pub fn dig_secrets(layout: Layout, pins: [Room], count: SecretCount, edit rng: Rng) -> Secrets {
  claim if can_hold(layout, pins) {
    every pin in pins { result.rooms.has(pin) }
  }

  var burrow = Burrow { floors: layout.excavate([]), secrets: dig_pinned(layout, pins) }
  for room in burrow.secrets.rooms { burrow.floors[room.floor].dig(room.area) }
  for link in burrow.secrets.passages { dig_link(edit burrow.floors, link) }

  // Rooms and shortcuts take turns, and so do the floors.
  pairs = unjoined_pairs(layout, edit rng)
  for turn in 0..2 * floor_count * count {
    if burrow.secrets.passages.size >= count { break }
    floor = turn % floor_count
    if turn % 2 == 0 {
      burrow.add_room(layout, floor, edit rng)
    } else {
      burrow.add_shortcut(layout, floor, pairs)
    }
  }

  burrow.secrets
}

// Whether each of these secret rooms has solid rock to go in, and a way through to it.
pub fn can_hold(layout: Layout, pins: [Room]) -> Bool {
  // This is the usual reason, and it's much quicker to find than a passage is.
  if pins.any(pin => layout.rooms.any(room => room.touches(pin))) { return false }

  dug = dig_pinned(layout, pins).rooms
  pins.all(pin => dug.has(pin))
}

// A room that was pinned in a larger dungeon may lie beyond the layout's site, and so may its
// passage.
fn dig_pinned(layout: Layout, pins: [Room]) -> Secrets {
  if pins.is_empty() { return Secrets {} }
  var floors = layout.excavate([], ground: largest_site), order = List<Room>()
  for room in pins {
    if room.is_secret() and floors[room.floor].has_space_for(room.area) {
      floors[room.floor].dig(room.area)
      order.push(room)
    }
  }

  // One room's passage can cut off another room. Then it starts again, and that one goes first.
  var burrow = Burrow { floors }
  for _ in 0..tries_for_the_pins {
    burrow = Burrow { floors }
    var stranded = List<Room>()
    for room in order {
      if not burrow.reach_pinned(layout, room) { stranded.push(room) }
    }

    // There's nothing more to try if no room is cut off, or if those that are went first.
    if stranded == order[..stranded.size] { break }
    order = stranded + burrow.secrets.rooms
  }

  burrow.secrets
}

fn Burrow.reach_pinned(edit self, layout: Layout, room: Room) -> Bool {
  nearest =
    layout.positions_on(room.floor).sorted_by(from => layout.rooms[from].area.gap(room.area))
  for from in nearest {
    longest = layout.rooms[from].area.gap(room.area) + longest_detour
    squares = find_corridor(@floors[room.floor], layout.rooms[from], room, longest) else continue
    @record_room(layout, from, room, squares)
    return true
  }

  false
}

fn Burrow.add_room(edit self, layout: Layout, floor: Floor, edit rng: Rng) {
  claim every room in old @secrets.rooms { @secrets.rooms.has(room) }

  kind = sketch.roll_kind(:hidden, @secrets.rooms, edit rng)
  for _ in 0..tries_for_a_room {
    from = sketch.one_of(layout.positions_on(floor), edit rng)
    idea = sketch.roll_room(floor, kind, false, edit rng)
    room = sketch.beside(idea, layout.rooms[from].area, edit rng)
    if not @floors[floor].has_space_for(room.area) { continue }

    var rock = copy @floors[floor]
    rock.dig(room.area)
    squares = find_corridor(rock, layout.rooms[from], room, 8) else continue
    @floors[floor] = rock
    return @record_room(layout, from, room, squares)
  }
}

fn Burrow.record_room(edit self, layout: Layout, from: Int, room: Room, squares: [Square]) {
  to = layout.rooms.size + @secrets.rooms.size
  @secrets.rooms.push(room)
  @record(Link { from, to, floor: room.floor, way: :corridor(squares) })
}

fn Burrow.add_shortcut(edit self, layout: Layout, floor: Floor, pairs: [(Int, Int)]) {
  claim @secrets.rooms == old @secrets.rooms

  for (from, to) in pairs {
    if layout.rooms[from].floor != floor or layout.rooms[to].floor != floor { continue }
    if @secrets.passages.any(link => link.is_between(from, to)) { continue }
    return @record(find_link(@floors, layout.rooms, from, to) else continue)
  }
}

fn Burrow.record(edit self, link: Link) {
  dig_link(edit @floors, link)
  @secrets.passages.push(link)
}
