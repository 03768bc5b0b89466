import ../rules/chart { Chamber, Stub }
import ../rules/grid { Area }
import ../rules/kinds { Kind }
import ../rules/link { ends }
import ../rules/samples { hall, line }
import ./pen { Layer }

fn furnished(
  kind: Kind,
  corridors: List<List<Square>> = [],
  secret_passages: List<List<Square>> = [],
  stubs: List<Stub> = [],
) -> List<Layer> {
  var sheet = Sheet()
  furnish(edit sheet, Chart {
    seed: 0,
    floor: 0,
    site: Area { left: 0, top: 0, width: 9, height: 9 },
    bounds: Area { left: 0, top: 0, width: 9, height: 9 },
    chambers: [Chamber { position: 0, room: hall(0, 0, 0, kind) }],
    entrance: none,
    corridors,
    doors: [],
    stairs: [],
    secret_passages,
    stubs,
  })

  sheet.used_layers()
}

test "every kind of room has something in it" {
  expect not furnished(Kind.all[each(0..Kind.all.size)]).is_empty()
}

test "shelves make way for a door, but not for a secret one" {
  tunnel = line((2, 4), (2, 8))
  expect furnished(:armory, corridors: [tunnel]) != furnished(:armory)
  expect furnished(:armory, secret_passages: [tunnel]) == furnished(:armory)
}

test "the furniture doesn't shift when the party takes a way that it has seen" {
  tunnel = line((2, 4), (2, 8))
  (open, secret) = (
    Stub { doorway: ends(tunnel).0, is_secret: false },
    Stub { doorway: ends(tunnel).0, is_secret: true },
  )
  expect furnished(:armory, stubs: [open]) == furnished(:armory, corridors: [tunnel])
  expect furnished(:armory, stubs: [secret]) == furnished(:armory, secret_passages: [tunnel])
}

// Which way each square's piece faces and how it lies, if the square has one.
fn pieces(room: Room) -> List<(Point, F64)?> {
  room.usable_squares().map(square => place_on(room, square).map(it => (it.facing, it.luck)))
}

test "a room that moves takes its furniture with it" (kind: Kind, seed: u16, x: i8, y: i8) {
  room = Room { ..hall(0, 3, -8, kind), seed }
  expect pieces(room.moved_to(Square { x, y })) == pieces(room)
}
