// The stairs that are marked on each floor's map, with the proof that they line up.
import ./grid { Floor, Square }
import ./layout { Layout }
import ./link { Link }

// One end of a flight of stairs. `leads_to` is the position of the room at the other end, unless
// the map doesn't say.
pub data Stair { square: Square, goes_down: Bool, leads_to: Int? }

pub fn stairs_on(layout: Layout, floor: Floor) -> List<Stair> {
  layout.links().filter_map(link => end_on(link, floor))
}

fn end_on(link: Link, floor: Floor) -> Stair? {
  :stairs(square) = link.way else return none
  if link.floor == floor { return Stair { square, goes_down: true, leads_to: link.to } }
  if link.floor + 1 == floor {
    return Stair { square, goes_down: false, leads_to: link.from }
  }

  none
}

pub spec fn has_stair(marked: [Stair], square: Square, goes_down: Bool) -> Bool {
  any stair in marked { stair.square == square and stair.goes_down == goes_down }
}

// The brief's rule: a square has stairs down just when that square of the next floor has stairs up.
pub proof fn stairs_line_up(layout: Layout, upper: Floor, lower: Floor, square: Square) {
  require lower == upper + 1
  claim has_stair(stairs_on(layout, upper), square, true)
    == has_stair(stairs_on(layout, lower), square, false)
}

// Maps that had no stairs at all would keep that rule, so this says that none are left off.
pub proof fn every_flight_is_marked(layout: Layout, link: Link, square: Square) {
  require layout.links().has(link) and link.way == :stairs(square)
  claim has_stair(stairs_on(layout, link.floor), square, true)
}

// Nobody who takes the stairs comes out in solid rock, above the top floor or below the bottom one.
pub proof fn stairs_stand_in_rooms(layout: Layout, floor: Floor, stair: Stair) {
  require stairs_on(layout, floor).has(stair)
  claim any room in layout.rooms { room.floor == floor and room.has(stair.square) }
  claim floor != if stair.goes_down { 2 } else { 0 }
}
