// Finds a place for the sign that says where a flight of stairs leads.
import ../rules/chart { Chart }
import ../rules/grid { Square }
import ../rules/stairs { Stair }
import ./geometry { Point, at, bearing, center_of, center_of_area, east, rectangle, surrounds }
import ./key_place { Key }
import ./pen { Label, hundredths }
import ./walls { room_outline }

pub const half_width = 0.68
pub const half_height = 0.33

// Where a signpost can go, measured from its stairs. It's best square on to them, and next best off
// center. In a cramped room it may have to go just through the wall.
const nearby: List<List<Point>> = [
  [at(0.0, -0.85), at(0.0, 0.85), at(1.2, 0.0), at(-1.2, 0.0)],
  all_round([at(0.3, 0.85), at(0.7, 0.85), at(1.2, 0.2), at(1.2, 0.4)]),
  all_round([at(1.1, 0.85), at(1.2, 0.6)]),
  all_round([at(0.0, 1.15), at(0.5, 1.15), at(1.5, 0.0), at(1.5, 0.4)]),
]

// Failing those, it goes as near as it can.
const choices = nearby + List.filled_by(16, i => ring(1.2 + 0.15 * F64(i)))

fn ring(radius: F64) -> List<Point> {
  List.filled_by(48, i => at(0.0, 0.0).moved(bearing(F64(i) / 48.0), radius))
}

fn all_round(offsets: [Point]) -> List<Point> {
  offsets.flat_map(it => [at(it.x, -it.y), at(-it.x, -it.y), it, at(-it.x, it.y)])
}

// Something that a signpost mustn't cover, which reaches this far each way from its center.
data Mark { center: Point, across: F64, down: F64 }

fn Mark.is_under(self, place: Point) -> Bool {
  (@center.x - place.x).abs() < @across + half_width
    and (@center.y - place.y).abs() < @down + half_height
}

fn mark_of(label: Label) -> Mark {
  size = F64(label.lettering.size) / 100.0
  match label.lettering {
    :stair_sign => Mark { center: label.at, across: half_width + 0.03, down: half_height + 0.03 }
    :lock_letter => Mark { center: label.at, across: 0.5, down: 0.7 }
    else => Mark { center: label.at, across: 0.3 * size * F64(label.text.size), down: 0.36 * size }
  }
}

// Of the best places that cover nothing, it takes the one that has the most space.
pub fn place_for(stair: Stair, chart: Chart, labels: [Label], keys: [Key]) -> Point {
  center = center_of(stair.square)
  chamber = chart.chambers.first_where(it => it.room.has(stair.square))
    else panic("stairs are always in a room")
  walls = room_outline(chamber.room)
  stairs = chart.stairs.map(it => Mark { center: center_of(it.square), across: 0.5, down: 0.5 })
  brass = keys.flat_map(Key.circles)
    .map(it => Mark { center: it.center, across: it.radius, down: it.radius })
  marks =
    (stairs + brass + labels.map(mark_of)).filter(mark => mark.center.minus(center).length() < 5.5)
  busy = marks.map(mark => mark.center).filter(point => point != center)
    + chart.corridors.flat_map(squares => squares.map(center_of))

  for offsets in choices {
    clear = offsets
      .map(offset => center.moved(offset, 1.0))
      .filter(
        place => not marks.any(mark => mark.is_under(place))
          and (fits_inside(walls, place) or is_over_rock(chart, place))
      )
    return clear.min_by(
      place => busy.sum(other => max(170 - hundredths(other.minus(place).length()), 0))
    ) else continue
  }

  // With nowhere clear, it's better over a wall than over a number.
  choices
      .flat_map(offsets => offsets.map(offset => center.moved(offset, 1.0)))
      .min_by(place => marks.count(mark => mark.is_under(place)))
    else panic("there are places to choose from")
}

// Whether a signpost and its pale edge would lie wholly within these walls.
fn fits_inside(walls: [Point], place: Point) -> Bool {
  edge = 0.03
  rectangle(place, east, half_width + edge, half_height + edge)
      .all(corner => surrounds(walls, corner))
    and not walls.any(point => Mark { center: point, across: edge, down: edge }.is_under(place))
}

// Whether a signpost would be on the sheet, and a wall's thickness from all that the chart has dug.
fn is_over_rock(chart: Chart, place: Point) -> Bool {
  dug: List<Square> = chart.chambers.flat_map(chamber => chamber.room.area.squares())
    + (chart.corridors + chart.secret_passages + [chart.entrance else []]).flat_map(it => it)
    + chart.stubs.map(stub => stub.doorway.outside())
  off_middle = place.minus(center_of_area(chart.bounds))
  off_middle.x.abs() + half_width < F64(chart.bounds.width) / 2.0 + 1.2
    and off_middle.y.abs() + half_height < F64(chart.bounds.height) / 2.0 + 1.2
    and not dug.any(
      square => Mark { center: center_of(square), across: 0.8, down: 0.8 }.is_under(place)
    )
}
