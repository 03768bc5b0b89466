// The marks that give a map its meaning: doors, stairs, keys, numbers and the ruled border.
import ../rules/chart { Chart, Door }
import ../rules/grid { Area }
import ../rules/layout { Mouth, mouth_of }
import ../rules/names { letter, not_reached, room_number }
import ./geometry { Point, at, bearing, center_of, center_of_area, east, heading, rectangle, south }
import ./key_place { Key, lay_keys }
import ./pen { Label, Lettering, Sheet }
import ./signpost

// A ring round a room's number marks where the party has been, and a solid disc where it is.
const ring_radius = 0.68
const disc_radius = 0.92

pub fn mark(edit sheet: Sheet, chart: Chart) {
  draw_border(edit sheet, chart.bounds, chart.site)
  if chart.entrance is some(squares) { draw_way_in(edit sheet, mouth_of(squares)) }
  for door in chart.doors { draw_door(edit sheet, door) }
  for stub in chart.stubs {
    draw_onward(edit sheet, center_of(stub.doorway.outside()), heading(stub.doorway.facing))
  }

  if chart.is_blank() {
    sheet.write(not_reached, :notice, center_of_area(chart.bounds))
  }

  for chamber in chart.chambers {
    center = center_of_area(chamber.room.area)
    is_latest = chart.latest == chamber.position
    sheet.write(room_number(chamber.position), :room_number, center, is_reversed: is_latest)
    if is_latest {
      sheet.pen(:latest).circle(center, disc_radius)
    } else if chart.entered.has(chamber.position) {
      sheet.pen(:entered).circle(center, ring_radius)
    }
  }

  for tag in chart.lock_tags {
    draw_padlock(edit sheet, center_of(tag.square), letter(tag.lock))
  }

  keys = lay_keys(chart)
  for key in keys { draw_key(edit sheet, key) }

  for stair in chart.stairs {
    draw_stairs(edit sheet, center_of(stair.square), stair.goes_down)
    beyond = stair.leads_to else continue
    center = signpost.place_for(stair, chart, sheet.labels, keys)
    draw_signpost(edit sheet, center, stair.goes_down, beyond)
  }
}

pub fn draw_door(edit sheet: Sheet, door: Door) {
  (center, outward) = (center_of(door.doorway.outside()), heading(door.doorway.facing))
  across = outward.leftward()
  if door.kind == :secret {
    sheet.pen(:secret_door)
      .line([-0.5, 0.5].map(end => center.moved(outward, -0.44).moved(across, end)))
    return sheet.write("S", :secret_mark, center)
  }

  for jamb in [-0.4, 0.4] {
    sheet.pen(:solid).shape(rectangle(center.moved(across, jamb), outward, 0.08, 0.14))
  }

  sheet.pen(if door.kind == :locked { :locked_door } else { :door })
    .shape(rectangle(center, outward, 0.16, 0.3))
}

// An arrowhead at the open end of a way that hasn't been taken.
pub fn draw_onward(edit sheet: Sheet, center: Point, outward: Point) {
  sheet.pen(:onward).line(
    [(0.28, -0.26), (0.41, 0.0), (0.28, 0.26)].map(
      ((along, across)) => center.moved(outward, along).moved(outward.leftward(), across)
    )
  )
}

// The treads get shorter as they go down.
pub fn draw_stairs(edit sheet: Sheet, center: Point, goes_down: Bool) {
  edit layer = sheet.pen(if goes_down { :stairs_down } else { :stairs_up })
  layer.shape(rectangle(center, east, 0.46, 0.46))
  for tread in [-0.27, -0.09, 0.09, 0.27] {
    half = 0.22 + tread * if goes_down { -0.5 } else { 0.5 }
    layer.line([-half, half].map(end => center.moved(south, tread).moved(east, end)))
  }
}

// Says which room the stairs lead to.
fn draw_signpost(edit sheet: Sheet, center: Point, goes_down: Bool, beyond: Int) {
  sheet.pen(:signpost).shape(rectangle(center, east, signpost.half_width, signpost.half_height))
  sheet.write("{if goes_down { "▼" } else { "▲" }}{room_number(beyond)}", :stair_sign, center)
}

pub fn draw_padlock(edit sheet: Sheet, center: Point, name: Str) {
  sheet.pen(:shackle).circle(center.moved(south, -0.42), 0.27)
  sheet.pen(:padlock).shape(rectangle(center, east, 0.48, 0.4))
  sheet.write(name, :lock_letter, center)
}

// The blade of a key, measured from the center of its bow.
const key_blade = [
  at(1.0, -0.1), at(1.0, 0.32), at(0.84, 0.32), at(0.84, 0.1), at(0.74, 0.1), at(0.74, 0.26),
  at(0.6, 0.26), at(0.6, 0.1),
]

pub fn draw_key(edit sheet: Sheet, key: Key) {
  ring = List.filled_by(23, i => at(0.0, 0.0).moved(bearing(F64(i + 1) / 24.0), 0.42))
  sheet.pen(:brass).shape((ring + key_blade).map(offset => key.point(offset)))
  sheet.write(letter(key.lock), :key_letter, key.bow)
}

// An arrow on the entrance's mouth, which points into the dungeon.
fn draw_way_in(edit sheet: Sheet, mouth: Mouth) {
  (center, outward) = (center_of(mouth.square), heading(mouth.outward))
  arrow = [(-0.6, 0.0), (0.4, -0.36), (0.15, 0.0), (0.4, 0.36)]
  sheet.pen(:solid).shape(
    arrow.map(((along, across)) => center.moved(outward, along).moved(outward.leftward(), across))
  )
}

// Half of the border's width and height.
fn border_reach(bounds: Area) -> (F64, F64) {
  (F64(bounds.width) / 2.0 + 1.25, F64(bounds.height) / 2.0 + 1.25)
}

fn draw_border(edit sheet: Sheet, bounds: Area, site: Area) {
  (across, down) = border_reach(bounds)
  sheet.pen(:detail).shape(rectangle(center_of_area(bounds), east, across, down))
  for label in rulers(bounds, site, Lettering.ruler.size) {
    sheet.write(label.text, :ruler, label.at)
  }
}

// The numbers and letters round the border, placed for lettering of this size. If they'd be too
// large to stand side by side, they take turns with those on the opposite edge.
pub fn rulers(bounds: Area, site: Area, size: Int) -> List<Label> {
  (across, down) = border_reach(bounds)
  (center, offset) = (center_of_area(bounds), F64(size) / 100.0)
  takes_turns = size > 80
  var labels = List<Label>()
  for turn, side in [-1.0, 1.0] {
    for column in 0..site.width {
      if takes_turns and column % 2 != turn { continue }
      place = at(F64(site.left + column) + 0.5, center.y + side * (down + offset))
      labels.push(Label { at: place, text: "{column + 1}", lettering: :ruler })
    }

    for row in 0..site.height {
      if takes_turns and row % 2 != turn { continue }
      place = at(center.x + side * (across + offset), F64(site.top + row) + 0.5)
      labels.push(Label { at: place, text: letter(row), lettering: :ruler })
    }
  }

  labels
}
