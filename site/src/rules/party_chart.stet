// The party's map. It's put together from what they can see in each room that they've entered, in
// the order that they entered them, so not even the order of its strokes comes from anything else.
import ./chart { Chart, Door, DoorKind, Stub, chambers_on, ends, open_doors }
import ./dungeon { Dungeon }
import ./grid { Area, Floor, Square }
import ./link { Link }
import ./party { Exit, Party, exits_of, is_secret, way_of }
import ./recipe { widened }
import ./room { Doorway, Room }
import ./stairs { Stair }

// One end of a corridor or a secret passage. `taken` has the squares from here to the other end,
// once the party has been that way.
data Opening { exit: Exit, doorway: Doorway, door: Door?, is_secret: Bool, taken: List<Square>? }

pub fn party_chart(dungeon: Dungeon, party: Party, floor: Floor) -> Chart {
  (layout, rooms) = (dungeon.layout, dungeon.rooms())
  entered = party.entered.map(position => rooms[position])
  exits = party.entered.flat_map(position => exits_round(dungeon, position))
  everywhere = exits.filter_map(exit => opening_at(dungeon, party, exit))
  openings = everywhere.filter(opening => rooms[opening.exit.from].floor == floor)
  Chart {
    seed: dungeon.seed,
    floor,
    site: layout.site,
    bounds: widened(layout.site, entered.map(room => room.area) + everywhere.flat_map(ground)),
    chambers: chambers_on(entered, floor),
    entrance: if floor == 0 { layout.entrance } else { none },
    corridors: tunnels(openings.filter(opening => not opening.is_secret), party),
    secret_passages: tunnels(openings.filter(opening => opening.is_secret), party),
    stubs: openings.filter_map(stub),
    doors: without_repeats(openings.filter_map(opening => opening.door)),
    stairs: exits
      .filter(exit => rooms[exit.from].floor == floor)
      .filter_map(exit => stair_at(dungeon, party, exit)),
    latest: party.number_of(party.latest),
  }
}

// A room's ways out, in an order that goes by where they leave it, and not by where they lead.
fn exits_round(dungeon: Dungeon, position: Int) -> List<Exit> {
  exits_of(dungeon, position).sorted_by(exit => {
    squares = squares_from(way_of(dungeon, exit) else panic("every exit has a way"), position)
    square = squares[min(1, squares.size - 1)]
    (square.y, square.x)
  })
}

// The squares of a way, starting from the end that's in this room.
pub fn squares_from(link: Link, position: Int) -> List<Square> {
  match link.way {
    :stairs(square) => [square]
    :corridor(squares) => if link.from == position { squares } else { squares.reversed() }
  }
}

fn opening_at(dungeon: Dungeon, party: Party, exit: Exit) -> Opening? {
  link = try way_of(dungeon, exit)
  hides = is_secret(dungeon, exit)
  if link.is_stairs() or (hides and not party.has_found(exit)) { return none }

  squares = squares_from(link, exit.from)
  (doorway, is_taken) = (ends(squares).0, party.has_taken(exit))
  kind: DoorKind? = if not hides {
    open_door_at(dungeon, link, doorway).map(it => if is_taken { :plain } else { it })
  } else if exit.from < dungeon.layout.rooms.size {
    :secret
  } else {
    none
  }

  Opening {
    exit,
    doorway,
    door: kind.map(it => Door { doorway, kind: it }),
    is_secret: hides,
    taken: if is_taken { squares } else { none },
  }
}

// A door between two rooms that are one square apart can be seen from both.
fn open_door_at(dungeon: Dungeon, link: Link, doorway: Doorway) -> DoorKind? {
  doors = open_doors(link, dungeon.layout.rooms, dungeon.locks)
  doors.first_where(door => door.doorway.outside() == doorway.outside())?.kind
}

// But it's only drawn once. A secret door is in the wall, so each room has its own.
fn without_repeats(doors: [Door]) -> List<Door> {
  doors.filter(
    door => door.kind == :secret
      or doors.first_where(other => other.doorway.outside() == door.doorway.outside()) == door
  )
}

// Each runs from whichever of its rooms was entered first.
fn tunnels(openings: [Opening], party: Party) -> List<List<Square>> {
  openings.filter_map(opening => {
    squares = try opening.taken
    is_first = try party.number_of(opening.exit.from) < try party.number_of(opening.exit.to)
    if is_first { squares } else { none }
  })
}

fn stub(opening: Opening) -> Stub? {
  if opening.taken is not none { return none }
  Stub { doorway: opening.doorway, is_secret: opening.is_secret }
}

fn ground(opening: Opening) -> List<Area> {
  (opening.taken else [opening.doorway.outside()]).map(Area.of)
}

fn stair_at(dungeon: Dungeon, party: Party, exit: Exit) -> Stair? {
  link = try way_of(dungeon, exit)
  :stairs(square) = link.way else return none
  Stair {
    square,
    goes_down: link.from == exit.from,
    leads_to: if party.has_taken(exit) { party.number_of(exit.to) } else { none },
  }
}

// The game master's chart, with the party's rooms marked on it.
pub fn with_party(chart: Chart, party: Party) -> Chart {
  Chart { ..chart, entered: party.entered, latest: party.latest }
}
