// Lays each key in its room. Its bow is on the charted square, and its blade points where there's
// space.
import ../rules/chart { Chart, Tag }
import ./geometry { Point, at, bearing, center_of, center_of_area, surrounds }
import ./walls { room_outline }

const bow_reach = 0.45

// How far two digits and their halo reach from the center of a room.
const number_reach = at(0.64, 0.48)

// A blade is best level, next best upright, and else aslant.
const bearings =
  [0, 8, 4, 12, 1, 3, 5, 7, 9, 11, 13, 15, 2, 6, 10, 14].map(it => bearing(F64(it) / 16.0))

pub data Key { lock: Int, bow: Point, toward: Point }
pub data Circle { center: Point, radius: F64 }

// A point that's this far along the blade, and this far to the side that has the teeth. That's the
// lower side, whichever way the key points.
pub fn Key.point(self, offset: Point) -> Point {
  @bow
    .moved(@toward, offset.x)
    .moved(@toward.leftward(), offset.y * if @toward.x < 0.0 { 1.0 } else { -1.0 })
}

// A key and its outline lie within two circles, one round its bow and one round its teeth.
pub fn Key.circles(self) -> List<Circle> {
  [
    Circle { center: @bow, radius: bow_reach },
    Circle { center: @point(at(0.76, 0.11)), radius: 0.35 },
  ]
}

// What a key has to keep clear of. The fixtures are stairs and padlocks.
data Setting { walls: List<Point>, number: Point, keys: List<Circle>, fixtures: [Point] }

pub fn lay_keys(chart: Chart) -> List<Key> {
  fixtures =
    chart.stairs.map(it => center_of(it.square)) + chart.lock_tags.map(it => center_of(it.square))
  var laid = List<Key>()
  for i, tag in chart.key_tags {
    chamber = chart.chambers.first_where(it => it.room.has(tag.square))
      else panic("a key is always in a room")
    to_come =
      chart.key_tags[i + 1..].map(it => Circle { center: center_of(it.square), radius: bow_reach })
    setting = Setting {
      walls: room_outline(chamber.room),
      number: center_of_area(chamber.room.area),
      keys: laid.flat_map(Key.circles) + to_come,
      fixtures,
    }

    choices = choices_for(tag, setting.number)
    best = choices.first_where(key => not setting.faults(key).has(true))
      else choices.min_by(key => setting.faults(key))
    laid.push(best else panic("there are ways to lie"))
  }

  laid
}

// The worst comes first. The last two are only coming near another key, which may then have no way
// to lie, and pointing at the ring that the number gets once the party has been there.
fn Setting.faults(self, key: Key) -> List<Bool> {
  circles = key.circles()
  [
    circles.any(it => not it.is_inside(@walls)),
    circles.any(it => it.touches_box(@number, number_reach)),
    circles.any(it => @keys.any(other => it.gap_to(other) < 0.0)),
    circles.any(it => @fixtures.any(fixture => it.touches_box(fixture, at(0.48, 0.48)))),
    circles.any(it => @keys.any(other => it.gap_to(other) < 0.5)),
    circles[1].center.minus(@number).length() < 1.2,
  ]
}

// The best comes first. If it must, a bow moves a little toward the middle of the room.
fn choices_for(tag: Tag, middle: Point) -> List<Key> {
  center = center_of(tag.square)
  inward = middle.minus(center)
  [0.0, 0.2].flat_map(step => bearings.map(toward => Key {
    lock: tag.lock,
    bow: center.moved(inward, step / inward.length()),
    toward,
  }))
}

fn Circle.is_inside(self, walls: [Point]) -> Bool {
  bearings.all(way => surrounds(walls, @center.moved(way, @radius)))
}

fn Circle.gap_to(self, other: Circle) -> F64 {
  @center.minus(other.center).length() - @radius - other.radius
}

// The box reaches this far each way from its middle.
fn Circle.touches_box(self, middle: Point, reach: Point) -> Bool {
  apart = @center.minus(middle)
  at(max(apart.x.abs() - reach.x, 0.0), max(apart.y.abs() - reach.y, 0.0)).length() < @radius
}
