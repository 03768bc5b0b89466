// What stands in the rooms.
import ../rules/chart { Chart }
import ../rules/grid { Square }
import ../rules/room { Room }
import ./geometry { Point, at, bearing, center_of, center_of_area, east, noise, rectangle, south }
import ./pen { Sheet, hundredths }

// A place for one piece. Its `luck`, from 0 to 1, varies the piece's size or angle.
data Place { center: Point, facing: Point, luck: F64 }

pub fn furnish(edit sheet: Sheet, chart: Chart) {
  in_plain_sight = (chart.corridors + [chart.entrance else []]).flat_map(squares => squares)
    + chart.stubs.filter(stub => not stub.is_secret).map(stub => stub.doorway.inside)
    + chart.stairs.map(stair => stair.square)
  in_secret = chart.secret_passages.flat_map(squares => squares)
  for chamber in chart.chambers {
    room = chamber.room

    // An open room's furniture pays no heed to secret doors, so it's the same on both copies.
    kept_clear = if room.is_secret() { in_secret[..] } else { in_plain_sight[..] }
    draw_centerpiece(edit sheet, room)
    for square in room.usable_squares() {
      if not kept_clear.has(square) and place_on(room, square) is some(place) {
        draw_piece(edit sheet, room, place)
      }
    }
  }
}

// The direction of the room's longer side, and half of its length and of its breadth.
fn proportions(room: Room) -> (Point, F64, F64) {
  (across, down) = (F64(room.area.width) / 2.0, F64(room.area.height) / 2.0)
  if across >= down { (east, across, down) } else { (south, down, across) }
}

// Decides whether a square has a piece on it. Rows of pieces face the room's long axis.
fn place_on(room: Room, square: Square) -> Place? {
  (axis, length, breadth) = proportions(room)
  offset = center_of(square).minus(center_of_area(room.area))
  sideways = offset.dot(axis.leftward())

  // These count whole squares from the side wall and from the end wall.
  row = hundredths(breadth - sideways.abs()) / 100 - if room.is_curved() { 1 } else { 0 }
  column = hundredths(length - offset.dot(axis).abs()) / 100

  // The dice go by where the square was at first, so that a room's furniture moves with it.
  first = room.as_first_dug().area
  (x, y) = (square.x - room.area.left + first.left, square.y - room.area.top + first.top)
  roll = noise(x, y, room.seed)
  has_piece = match room.kind.furnishing {
    :pillars => if room.is_curved() { roll < 0.45 } else { row == 1 and column % 2 == 1 }
    :statues if not room.is_curved() => row + column == room.corner_cut() + 1
    :statues | :coffins => row == 0 and column % 2 == 1
    :beds => row == 0 and column % 2 == 0
    :shelves => row == 0
    :barrels | :crates | :chest => (row == 0 or column == 0) and roll < 0.5
    :rubble | :mushrooms => roll < 0.6
    :table | :altar | :pool | :circle | :pit => false
  }

  if not has_piece { return none }

  facing = at(0.0, 0.0).moved(axis.leftward(), if sideways > 0.0 { -1.0 } else { 1.0 })
  Place { center: center_of(square), facing, luck: noise(y, x, Int(room.seed) + 1) }
}

fn draw_piece(edit sheet: Sheet, room: Room, place: Place) {
  Place { center, facing, luck } = place
  match room.kind.furnishing {
    :pillars =>
      sheet.pen(:solid).circle(center, if room.is_curved() { 0.12 + 0.18 * luck } else { 0.23 })
    :barrels => {
      sheet.pen(:object).circle(center, 0.3)
      sheet.pen(:detail).circle(center, 0.17)
    }
    :crates => {
      corners = rectangle(center, bearing(luck / 12.0 - 0.04), 0.28, 0.28)
      sheet.pen(:object).shape(corners)
      for i in 0..2 { sheet.pen(:detail).line([corners[i], corners[i + 2]]) }
    }
    :chest => {
      sheet.pen(:object).shape(rectangle(center, facing, 0.2, 0.32))
      sheet.pen(:detail).shape(rectangle(center, facing, 0.2, 0.14))
    }
    :beds => {
      sheet.pen(:object).shape(rectangle(center.moved(facing, 0.08), facing, 0.46, 0.26))
      sheet.pen(:detail).shape(rectangle(center.moved(facing, -0.2), facing, 0.08, 0.15))
    }
    :shelves => for bay in [-0.28, 0.0, 0.28] {
      sheet.pen(:object).shape(
        rectangle(center.moved(facing, -0.24).moved(facing.leftward(), bay), facing, 0.16, 0.14)
      )
    }
    :statues => {
      sheet.pen(:object).circle(center, 0.32)
      sheet.pen(:solid).shape(star(center, 0.28))
    }
    :coffins => sheet.pen(:object).shape(
      coffin.map(corner => center.moved(facing, corner.x).moved(facing.leftward(), corner.y))
    )
    :rubble => for (middle, size) in clump(place) {
      sheet.pen(:object).shape(lump(middle, size, 6, 0.5))
    }
    :mushrooms => for (middle, size) in clump(place) {
      sheet.pen(:object).circle(middle, size)
      sheet.pen(:solid).circle(middle, size / 4.0)
    }
    :table | :altar | :pool | :circle | :pit => {}
  }
}

// Each of these goes round the room's number.
fn draw_centerpiece(edit sheet: Sheet, room: Room) {
  center = center_of_area(room.area)
  (axis, length, breadth) = proportions(room)
  radius = 0.5 * breadth
  match room.kind.furnishing {
    :table => {
      sheet.pen(:object).shape(rectangle(center, axis, length - 1.3, 0.55))
      for side in [-0.8, 0.8] {
        sheet.pen(:object)
          .shape(rectangle(center.moved(axis.leftward(), side), axis, length - 1.6, 0.1))
      }
    }
    :altar => {
      sheet.pen(:object).shape(rectangle(center, axis, 0.8, 0.62))
      for candle in rectangle(center, axis, 1.05, 0.85) { sheet.pen(:solid).circle(candle, 0.1) }
    }
    :pool => {
      sheet.pen(:water)
        .shape(lump(center, radius, 28, if room.shape == :cave { 0.16 } else { 0.0 }))
      if room.shape != :cave { sheet.pen(:detail).circle(center, radius + 0.15) }
    }
    :circle => {
      for ring in [radius, radius + 0.15] { sheet.pen(:detail).circle(center, ring) }
      sheet.pen(:detail).shape(star(center, radius))
    }
    :pit => {
      rim = lump(center, radius, 30, 0.15)
      sheet.pen(:object).shape(rim)
      for i, point in rim {
        sheet.pen(:detail).line([point, point.moved(center.minus(point), 0.2 + 0.2 * F64(i % 2))])
      }
    }
    else => {}
  }
}

const coffin = [
  at(-0.36, 0.15), at(-0.1, 0.28), at(0.62, 0.14), at(0.62, -0.14), at(-0.1, -0.28),
  at(-0.36, -0.15),
]

fn star(center: Point, radius: F64) -> List<Point> {
  List.filled_by(5, i => center.moved(bearing(0.4 * F64(i) - 0.25), radius))
}

// The centers and sizes of one large thing and two small ones.
fn clump(place: Place) -> List<(Point, F64)> {
  [(0.0, 0.16 + 0.1 * place.luck), (0.38, 0.13), (0.66, 0.08)].map(
    ((turn, size)) => (place.center.moved(bearing(place.luck + turn), 0.25), size)
  )
}

// A circle that's uneven by this fraction of its radius.
fn lump(center: Point, radius: F64, sides: Int, unevenness: F64) -> List<Point> {
  List.filled_by(sides, i => {
    bump = noise(hundredths(center.x), hundredths(center.y), i) - 0.5
    center.moved(bearing(F64(i) / F64(sides)), radius * (1.0 + unevenness * bump))
  })
}
