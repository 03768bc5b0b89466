// Inks a chart.
import ../rules/chart { Chart, Stub, players_chart }
import ../rules/dungeon { Dungeon, grow }
import ../rules/grid { Area, Floor, Square }
import ../rules/layout { Mouth, mouth_of }
import ../rules/recipe { OpenRecipe, Recipe }
import ../rules/room { open_rooms }
import ./furniture { furnish }
import ./geometry { Point, center_of, heading, rectangle }
import ./hatching { hatch }
import ./pen { Label, Layer, Sheet }
import ./symbols
import ./walls { corridor_outline, room_outline, rule_grid }

const margin = 2

pub data Drawing { frame: Area, layers: List<Layer>, labels: List<Label> }

pub fn view_box(frame: Area) -> Text {
  [frame.left, frame.top, frame.width, frame.height].map(squares => "{squares * 100}").join(" ")
}

pub fn draw(chart: Chart) -> Drawing {
  claim result.frame == chart.bounds.grown(margin)

  var sheet = Sheet()
  draw_stone(edit sheet, chart)
  furnish(edit sheet, chart)
  symbols.mark(edit sheet, chart)
  Drawing { frame: chart.bounds.grown(margin), layers: sheet.used_layers(), labels: sheet.labels }
}

// The brief's rule: the players' copy gives no hint of a secret. Whatever secrets are asked for or
// pinned, including none at all, the players still get a map, and every stroke and label of it is
// the same. The two recipes may have their keys in different rooms too, so no move shows either.
pub proof fn secrets_leave_no_trace(a: Recipe, b: Recipe, floor: Floor) {
  require identical(OpenRecipe { ..a.open, pins: b.open.pins }, b.open)
  require identical(open_rooms(a.open.pins), open_rooms(b.open.pins))
  claim if grow(a) returns some(_) and grow(b) returns other { other is not none }
  claim if grow(a) is some(one) and grow(b) is some(other) {
    identical(draw(players_chart(one, floor)), draw(players_chart(other, floor)))
  }
}

// Every outline is stroked first and filled afterward, which leaves a wall only where there's rock.
fn draw_stone(edit sheet: Sheet, chart: Chart) {
  var open = outlines(chart, chart.corridors, is_secret: false)
  secret = outlines(chart, chart.secret_passages, is_secret: true)
  if chart.entrance is some(entrance) {
    open.push(corridor_outline(entrance, false))
    sheet.pen(:floor).shape(open_end(mouth_of(entrance)))
  }

  hatch(edit sheet.pen(:hatching), open + secret, Int(chart.seed) + 3 * chart.floor)
  for i, outline in open + secret {
    sheet.pen(:wash).shape(outline)
    sheet.pen(:wall).shape(outline)
    sheet.pen(if i < open.size { :floor } else { :secret_floor }).shape(outline)
    rule_grid(edit sheet.pen(:grid), outline)
  }

  for stub in chart.stubs { draw_stub(edit sheet, stub) }
}

// It has two side walls and an open end, with the hatching cleared from it. Its floor stops short
// of the square's far edge, where there may be another room's wall.
fn draw_stub(edit sheet: Sheet, stub: Stub) {
  (center, outward) = (center_of(stub.doorway.outside()), heading(stub.doorway.facing))
  half_width = walls.corridor_half_width
  sheet.pen(:clearing).shape(rectangle(center.moved(outward, 0.4), outward, 0.4, half_width + 0.1))
  for side in [-half_width, half_width] {
    edge = center.moved(outward.leftward(), side)
    sheet.pen(:wall).line([edge.moved(outward, -1.0), edge.moved(outward, 0.16)])
  }

  sheet.pen(if stub.is_secret { :secret_floor } else { :stub_floor })
    .shape(rectangle(center.moved(outward, -0.35), outward, 0.66, half_width))
}

fn outlines(chart: Chart, corridors: [List<Square>], is_secret: Bool = false) -> List<List<Point>> {
  rooms = chart.chambers.map(chamber => chamber.room).filter(room => room.is_secret() == is_secret)
  rooms.map(room_outline) + corridors.map(squares => corridor_outline(squares, chart.floor == 2))
}

// A patch of floor that rubs out the wall across the end of the entrance.
fn open_end(mouth: Mouth) -> List<Point> {
  outward = heading(mouth.outward)
  rectangle(center_of(mouth.square).moved(outward, 0.4), outward, 0.6, walls.corridor_half_width)
}
