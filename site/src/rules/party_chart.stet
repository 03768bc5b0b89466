// The party's map. It's put together from what they can see in each room that they've entered, in
// the order that they entered them, so not even the order of its strokes comes from anything else.
import ./chart { Chart, Door, DoorKind, Stub, chambers_on, open_doors }
import ./dungeon { Dungeon }
import ./grid { Area, Floor, Square }
import ./link { Link, ends }
import ./party { Exit, Party, exits_of, is_secret, way_of }
import ./recipe { widened }
import ./room { Doorway, Room }
import ./stairs { Stair }

// One end of a corridor or a secret passage. `taken` has the squares from here to the other end,
// once the party has been that way.
data Opening { exit: Exit, doorway: Doorway, door: Door?, is_secret: Bool, taken: List<Square>? }

// Whether these are the squares of a way that the party has taken.
spec fn was_walked(squares: [Square], dungeon: Dungeon, party: Party) -> Bool {
  any exit: Exit {
    party.has_taken(exit)
      and way_of(dungeon, exit) is some(link)
      and link.squares_from(exit.from) == squares
  }
}

// Whether this is the doorway of a way out of an entered room, and a found one if it's secret.
spec fn is_in_sight(doorway: Doorway, dungeon: Dungeon, party: Party) -> Bool {
  any exit: Exit {
    party.entered.has(exit.from)
      and (not is_secret(dungeon, exit) or party.has_found(exit))
      and way_of(dungeon, exit) is some(link)
      and ends(link.squares_from(exit.from)).0 == doorway
  }
}

// Whether these stairs are in an entered room, and say where they lead only if they've been taken.
spec fn is_known(stair: Stair, dungeon: Dungeon, party: Party) -> Bool {
  any exit: Exit {
    party.entered.has(exit.from)
      and way_of(dungeon, exit) is some(link)
      and link.way == :stairs(stair.square)
      and (stair.leads_to is none or party.has_taken(exit))
  }
}

pub fn party_chart(dungeon: Dungeon, party: Party, floor: Floor) -> Chart {
  // It has the entered rooms of this floor, each under their own number, and no others.
  claim every number, position in party.entered {
    if dungeon.rooms()[position].floor == floor {
      any it in result.chambers { it.position == number }
    }
  }

  claim every it in result.chambers {
    party.entered.get(it.position) is some(position) and dungeon.rooms().get(position) == it.room
  }

  // Nothing else is on it that they haven't seen.
  claim every squares in result.corridors { was_walked(squares, dungeon, party) }
  claim every squares in result.secret_passages { was_walked(squares, dungeon, party) }
  claim every it in result.stubs { is_in_sight(it.doorway, dungeon, party) }
  claim every door in result.doors { is_in_sight(door.doorway, dungeon, party) }
  claim every stair in result.stairs { is_known(stair, dungeon, party) }
  claim result.key_tags == [] and result.lock_tags == [] and result.site == dungeon.layout.site

  (layout, rooms) = (dungeon.layout, dungeon.rooms())
  entered = party.entered.map(position => rooms[position])
  exits = party.entered.flat_map(position => exits_round(dungeon, position))
  everywhere = openings_at(dungeon, party, exits)
  openings = everywhere.filter(opening => rooms[opening.exit.from].floor == floor)
  Chart {
    seed: dungeon.seed,
    floor,
    site: layout.site,
    bounds: widened(layout.site, entered.map(room => room.area) + everywhere.flat_map(ground)),
    chambers: chambers_on(entered, floor),
    entrance: if floor == 0 { layout.entrance } else { none },
    corridors: tunnels(openings.filter(opening => not opening.is_secret), party),
    secret_passages: tunnels(openings.filter(opening => opening.is_secret), party),
    stubs: openings.filter_map(stub),
    doors: without_repeats(openings.filter_map(opening => opening.door)),
    stairs: stairs_at(dungeon, party, exits.filter(exit => rooms[exit.from].floor == floor)),
    latest: party.number_of(party.latest),
  }
}

// A room's ways out, in an order that goes by where they leave it, and not by where they lead.
fn exits_round(dungeon: Dungeon, position: Int) -> List<Exit> {
  claim every exit in result { exit.from == position }

  exits_of(dungeon, position).sorted_by(exit => {
    link = way_of(dungeon, exit) else panic("every exit has a way")
    squares = link.squares_from(position)
    square = squares[min(1, squares.size - 1)]
    (square.y, square.x)
  })
}

spec fn is_seen(opening: Opening, dungeon: Dungeon, party: Party) -> Bool {
  is_in_sight(opening.doorway, dungeon, party)
    and (if opening.door is some(door) { door.doorway == opening.doorway })
    and if opening.taken is some(squares) { was_walked(squares, dungeon, party) }
}

fn openings_at(dungeon: Dungeon, party: Party, exits: [Exit]) -> List<Opening> {
  proved require every exit in exits { party.entered.has(exit.from) }
  claim every opening in result { is_seen(opening, dungeon, party) }

  exits.filter_map(exit => opening_at(dungeon, party, exit))
}

fn opening_at(dungeon: Dungeon, party: Party, exit: Exit) -> Opening? {
  proved require party.entered.has(exit.from)
  claim if result is some(opening) { is_seen(opening, dungeon, party) }

  link = try way_of(dungeon, exit)
  hides = is_secret(dungeon, exit)
  if link.is_stairs() or (hides and not party.has_found(exit)) { return none }

  squares = link.squares_from(exit.from)
  (doorway, is_taken) = (ends(squares).0, party.has_taken(exit))
  kind: DoorKind? = if not hides {
    open_door_at(dungeon, link, doorway).map(it => if is_taken { :plain } else { it })
  } else if exit.from < dungeon.layout.rooms.size {
    :secret
  } else {
    none
  }

  Opening {
    exit,
    doorway,
    door: kind.map(it => Door { doorway, kind: it }),
    is_secret: hides,
    taken: if is_taken { squares } else { none },
  }
}

// A door between two rooms that are one square apart can be seen from both.
fn open_door_at(dungeon: Dungeon, link: Link, doorway: Doorway) -> DoorKind? {
  doors = open_doors(link, dungeon.layout.rooms, dungeon.locks)
  doors.first_where(door => door.doorway.outside() == doorway.outside())?.kind
}

// But it's only drawn once. A secret door is in the wall, so each room has its own.
fn without_repeats(doors: [Door]) -> List<Door> {
  claim every door in result { doors.has(door) }

  doors.filter(
    door => door.kind == :secret
      or doors.first_where(other => other.doorway.outside() == door.doorway.outside()) == door
  )
}

// Each runs from whichever of its rooms was entered first.
fn tunnels(openings: [Opening], party: Party) -> List<List<Square>> {
  claim every squares in result {
    any opening in openings { opening.taken == squares }
  }

  openings.filter_map(opening => {
    squares = try opening.taken
    is_first = try party.number_of(opening.exit.from) < try party.number_of(opening.exit.to)
    if is_first { squares } else { none }
  })
}

fn stub(opening: Opening) -> Stub? {
  if opening.taken is not none { return none }
  Stub { doorway: opening.doorway, is_secret: opening.is_secret }
}

fn ground(opening: Opening) -> List<Area> {
  (opening.taken else [opening.doorway.outside()]).map(Area.of)
}

fn stairs_at(dungeon: Dungeon, party: Party, exits: [Exit]) -> List<Stair> {
  proved require every exit in exits { party.entered.has(exit.from) }
  claim every stair in result { is_known(stair, dungeon, party) }

  exits.filter_map(exit => stair_at(dungeon, party, exit))
}

fn stair_at(dungeon: Dungeon, party: Party, exit: Exit) -> Stair? {
  proved require party.entered.has(exit.from)
  claim if result is some(stair) { is_known(stair, dungeon, party) }

  link = try way_of(dungeon, exit)
  :stairs(square) = link.way else return none
  Stair {
    square,
    goes_down: link.from == exit.from,
    leads_to: if party.has_taken(exit) { party.number_of(exit.to) } else { none },
  }
}

// The game master's chart, with the party's rooms marked on it.
pub fn with_party(chart: Chart, party: Party) -> Chart {
  Chart { ..chart, entered: party.entered, latest: party.latest }
}
