// Secret rooms and passages. They're dug last, into whatever rock is left, so that nothing else in
// the dungeon is shaped by them.
import random { Rng }
import ./grid { Area, Floor, Square, floor_count }
import ./layout { Layout, Mouth, mouth_of }
import ./link { Link }
import ./loops { find_link, unjoined_pairs }
import ./recipe { largest_site }
import ./rock { Rock, dig_link }
import ./room { Room }
import ./sketch
import ./tunnel { find_corridor, within_reach }

pub type SecretCount = Int where 0 <= it <= 9

const tries_for_a_room = 80
const tries_for_the_pins = 6

// How many squares longer than the gap between the rooms a passage to a pinned one may be. If no
// room has a way that's as short as the first, any way will do.
const detours = [40, largest_site.width * largest_site.height]

// Each secret is one passage. It runs from an open room either to another, or to a secret room. The
// secret rooms' positions carry on from those of the layout's.
pub data Secrets { rooms: List<Room> = [], passages: List<Link> = [] }

// Whether each passage can be walked from an open room to its other end, and each room has one.
pub fn Secrets.are_joined_to(self, layout: Layout) -> Bool {
  rooms = layout.rooms + @rooms
  for position in layout.rooms.size..rooms.size {
    if not @passages.any(link => link.to == position) { return false }
  }

  @passages.all(
    link => link.from < layout.rooms.size and not link.is_stairs() and link.joins(rooms)
  )
}

// Whether none of them is straight out from the entrance's mouth, or in the line on either side.
// This checks what `Layout.excavate` keeps clear, so it measures the way in for itself.
pub fn Secrets.keep_off_the_way_in(self, layout: Layout) -> Bool {
  Mouth { square: mouth, outward } = mouth_of(layout.entrance)
  squares = @rooms.filter(room => room.floor == 0).flat_map(room => room.area.squares())
    + @passages.filter(link => link.floor == 0).flat_map(link => link.corridor() else [])
  squares.all(square => {
    (x, y) = (square.x - mouth.x, square.y - mouth.y)
    (out, aside) = if outward.dx == 0 { (y * outward.dy, x) } else { (x * outward.dx, y) }
    out < 0 or aside.abs() > 1
  })
}

// All the ground that they take up.
pub fn Secrets.areas(self) -> List<Area> {
  squares = @passages.flat_map(link => link.corridor() else [])
  @rooms.map(room => room.area) + squares.map(Area.of)
}

type Burrow { floors: List<Rock>, secrets: Secrets = Secrets {} }

// Digs the pinned rooms, and then as many more secrets as fit, up to `count`.
pub fn dig_secrets(layout: Layout, pins: [Room], count: SecretCount, edit rng: Rng) -> Secrets {
  claim every room in dig_pinned(layout, pins).rooms { result.rooms.has(room) }

  // New secrets keep to the site, and the way in starts beyond it. Only a pinned room or its
  // passage can go far enough to meet the way in, and `dig_pinned` sees to those.
  var burrow = Burrow { floors: layout.excavate(layout.site), secrets: dig_pinned(layout, pins) }
  for room in burrow.secrets.rooms { burrow.floors[room.floor].dig(room.area) }
  for link in burrow.secrets.passages { dig_link(edit burrow.floors, link) }

  // Rooms and shortcuts take turns, and so do the floors.
  pairs = unjoined_pairs(layout, edit rng)
  for turn in 0..2 * floor_count * count {
    if burrow.secrets.passages.size >= count { break }
    floor = turn % floor_count
    if turn % 2 == 0 {
      burrow.add_room(layout, floor, edit rng)
    } else {
      burrow.add_shortcut(layout, floor, pairs)
    }
  }

  burrow.secrets
}

// Each room stays where it was pinned, or else moves, or else is left out. It may lie beyond the
// layout's site, and so may its passage.
pub fn dig_pinned(layout: Layout, pins: [Room]) -> Secrets {
  hidden = pins.filter(Room.is_secret)
  if hidden.is_empty() { return Secrets {} }
  var burrow = dig_in_place(layout, hidden)

  // A room can still stay if all that cut it off was another that has to move.
  var moving = List<Room>()
  for pin in hidden {
    if not (burrow.secrets.rooms.has(pin) or burrow.add_pinned(layout, pin)) { moving.push(pin) }
  }

  for pin in moving { burrow.add_nearest(layout, pin) }
  burrow.secrets
}

// The rooms are all dug before their passages, so that none is run through another's place.
fn dig_in_place(layout: Layout, pins: [Room]) -> Burrow {
  var floors = layout.excavate(largest_site), order = List<Room>()
  for room in pins {
    if floors[room.floor].has_space_for(room.area) {
      floors[room.floor].dig(room.area)
      order.push(room)
    }
  }

  // One room's passage can cut off another room. Then it starts again, and that one goes first.
  var stranded = List<Room>()
  for _ in 0..tries_for_the_pins {
    var burrow = Burrow { floors }
    stranded.clear()
    for room in order {
      if not burrow.reach_pinned(layout, room) { stranded.push(room) }
    }

    if stranded.is_empty() { return burrow }

    // There's nothing more to try if those that are cut off went first.
    if stranded == order[..stranded.size] { break }
    order = stranded + burrow.secrets.rooms
  }

  // They can't stay, so they mustn't be in the way of a room that can, or of its passage.
  dig_in_place(layout, pins.filter(pin => not stranded.has(pin)))
}

fn Burrow.add_nearest(edit self, layout: Layout, pin: Room) {
  // A search for a passage is slow to fail, so rock that's walled in is ruled out beforehand.
  rock = copy @floors[pin.floor]
  is_reached = within_reach(rock, layout.rooms.filter(room => room.floor == pin.floor))
  for distance in 1..rock.site.width + rock.site.height {
    for corner in pin.area.corner().ring(distance) {
      if not rock.site.has(corner) or not is_reached[rock.index(corner)] { continue }
      if @add_pinned(layout, pin.moved_to(corner)) { return }
    }
  }
}

// Returns false, and digs nothing, unless the room is in solid rock that a passage can reach.
fn Burrow.add_pinned(edit self, layout: Layout, room: Room) -> Bool {
  if not @floors[room.floor].has_space_for(room.area) { return false }
  undug = copy @floors[room.floor]
  @floors[room.floor].dig(room.area)
  if @reach_pinned(layout, room) { return true }
  @floors[room.floor] = undug
  false
}

fn Burrow.reach_pinned(edit self, layout: Layout, room: Room) -> Bool {
  nearest =
    layout.positions_on(room.floor).sorted_by(from => layout.rooms[from].area.gap(room.area))
  for detour in detours {
    for from in nearest {
      longest = layout.rooms[from].area.gap(room.area) + detour
      squares = find_corridor(@floors[room.floor], layout.rooms[from], room, longest) else continue
      @record_room(layout, from, room, squares)
      return true
    }
  }

  false
}

fn Burrow.add_room(edit self, layout: Layout, floor: Floor, edit rng: Rng) {
  claim every room in old @secrets.rooms { @secrets.rooms.has(room) }

  kind = sketch.roll_kind(:hidden, @secrets.rooms, edit rng)
  for _ in 0..tries_for_a_room {
    from = sketch.one_of(layout.positions_on(floor), edit rng)
    idea = sketch.roll_room(floor, kind, false, edit rng)
    room = sketch.beside(idea, layout.rooms[from].area, edit rng)
    if not @floors[floor].has_space_for(room.area) { continue }

    // The same dice can roll a room again that has since been pinned somewhere else.
    if @secrets.rooms.any(other => other.is_same(room)) { continue }

    var rock = copy @floors[floor]
    rock.dig(room.area)
    squares = find_corridor(rock, layout.rooms[from], room, 8) else continue
    @floors[floor] = rock
    return @record_room(layout, from, room, squares)
  }
}

fn Burrow.record_room(edit self, layout: Layout, from: Int, room: Room, squares: [Square]) {
  to = layout.rooms.size + @secrets.rooms.size
  @secrets.rooms.push(room)
  @record(Link { from, to, floor: room.floor, way: :corridor(squares) })
}

fn Burrow.add_shortcut(edit self, layout: Layout, floor: Floor, pairs: [(Int, Int)]) {
  claim @secrets.rooms == old @secrets.rooms

  for (from, to) in pairs {
    if layout.rooms[from].floor != floor or layout.rooms[to].floor != floor { continue }
    if @secrets.passages.any(link => link.is_between(from, to)) { continue }
    return @record(find_link(@floors, layout.rooms, from, to) else continue)
  }
}

fn Burrow.record(edit self, link: Link) {
  dig_link(edit @floors, link)
  @secrets.passages.push(link)
}
