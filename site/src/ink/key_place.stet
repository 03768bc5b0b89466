// Lays each key in its room. First it chooses a square for the bow, and then a way for the blade to
// point.
import ../rules/chart { Chart, Tag, masters_chart }
import ../rules/dungeon { Dungeon }
import ../rules/grid { Floor, Square }
import ../rules/keys { Lock }
import ../rules/room { Room }
import ./geometry { Point, at, bearing, center_of, center_of_area, surrounds }
import ./pin_place { pin_square }
import ./walls { room_outline }

const bow_reach = 0.45

// How far two digits and their halo reach from the center of a room.
const number_reach = at(0.64, 0.48)

// A blade is best level, next best upright, and else aslant.
const bearings =
  [0, 8, 4, 12, 1, 3, 5, 7, 9, 11, 13, 15, 2, 6, 10, 14].map(it => bearing(F64(it) / 16.0))

pub data Key { lock: Int, bow: Point, toward: Point }
pub data Circle { center: Point, radius: F64 }

// A point that's this far along the blade, and this far to the side that has the teeth. That's the
// lower side, whichever way the key points.
pub fn Key.point(self, offset: Point) -> Point {
  @bow
    .moved(@toward, offset.x)
    .moved(@toward.leftward(), offset.y * if @toward.x < 0.0 { 1.0 } else { -1.0 })
}

// A key and its outline lie within two circles, one round its bow and one round its teeth.
pub fn Key.circles(self) -> List<Circle> {
  [
    Circle { center: @bow, radius: bow_reach },
    Circle { center: @point(at(0.76, 0.11)), radius: 0.35 },
  ]
}

pub fn lay_keys(chart: Chart) -> List<Key> {
  fixtures =
    chart.stairs.map(it => center_of(it.square)) + chart.lock_tags.map(it => center_of(it.square))
  bows = key_squares(chart)
  var laid = List<Key>()
  for i, tag in bows {
    room = chart.key_tags[i].room
    to_come = bows[i + 1..].map(it => Circle { center: center_of(it.square), radius: bow_reach })
    around = Surroundings {
      walls: room_outline(room),
      number: center_of_area(room.area),
      keys: laid.flat_map(Key.circles) + to_come,
      fixtures,
    }

    choices = choices_for(tag, around.number)
    best = choices.first_where(key => around.faults(key) == Faults {})
      else choices.min_by(key => around.faults(key))
    laid.push(best else panic("there are ways to lie"))
  }

  laid
}

// The square for the bow of each of the chart's keys.
pub fn key_squares(chart: Chart) -> List<Tag> {
  claim result.size == chart.key_tags.size
  claim every i, tag in result {
    tag.lock == chart.key_tags[i].lock and chart.key_tags[i].room.has(tag.square)
  }

  var tags = List<Tag>()
  for key in chart.key_tags {
    tags.push(Tag { square: best_square(key.room, chart, tags), lock: key.lock })
  }

  tags
}

// Each key of this floor is marked inside its room with its lock's letter, and nowhere else.
spec fn tags_the_keys(tags: [Tag], locks: [Lock], rooms: [Room], floor: Floor) -> Bool {
  (every i, lock in locks {
    if rooms[lock.key_room].floor == floor {
      any tag in tags { tag.lock == i }
    }
  })
    and every tag in tags {
      locks.get(tag.lock) is some(lock)
        and rooms[lock.key_room].floor == floor
        and rooms[lock.key_room].has(tag.square)
    }
}

pub proof fn keys_lie_in_their_rooms(dungeon: Dungeon, floor: Floor) {
  claim if masters_chart(dungeon, floor) returns chart and key_squares(chart) returns tags {
    tags_the_keys(tags, dungeon.locks, dungeon.layout.rooms, floor)
  }
}

// How well a square suits a key's bow. Each field outranks all those below it.
data Merit is Ordered {
  is_vacant: Bool,
  is_clear_of_number: Bool,
  has_place_for_blade: Bool,
  is_clear_of_secret_doors: Bool,
  has_nothing_beside_it: Bool,
  // Any distance from five squares up is as good as another.
  from_secret_doors: Int,
  // This is the distance to the nearest flight of stairs, door, key, room number or pin.
  space: Int,
}

fn best_square(room: Room, chart: Chart, earlier: [Tag]) -> Square {
  claim room.has(result)

  secret_doors = chart.doors
    .filter(door => door.kind == :secret and room.has(door.doorway.inside))
    .map(door => door.doorway.outside())
  other_keys = earlier.map(tag => tag.square).filter(square => room.has(square))
  flights = chart.stairs.map(stair => stair.square)
  doors = chart.doors.map(door => door.doorway.outside())
  busy = flights + other_keys + doors + [room.area.middle(), pin_square(room)]

  // Another key's blade may be on any square beside it.
  free = room.usable_squares()
    .filter(it => not flights.has(it) and other_keys.all(other => other.distance(it) > 1))
  best = room.usable_squares().max_by(square => {
    (space, from_secret_doors) = (clearance(square, busy), clearance(square, secret_doors))
    Merit {
      is_vacant: space > 0,
      is_clear_of_number: not room.is_beside_number(square),
      has_place_for_blade: free.has(square) and free.any(it => it.distance(square) == 1),
      is_clear_of_secret_doors: from_secret_doors > 2,
      has_nothing_beside_it: space > 1,
      from_secret_doors: min(from_secret_doors, 5),
      space,
    }
  })

  best else panic("every room has a usable square")
}

fn clearance(square: Square, others: [Square]) -> Int {
  others.map(other => other.distance(square)).min() else 0
}

// What a key has to keep clear of. The fixtures are stairs and padlocks.
data Surroundings { walls: List<Point>, number: Point, keys: List<Circle>, fixtures: [Point] }

// What's wrong with one way for a key to lie. Each fault is worse than all those below it.
data Faults is Ordered {
  crosses_wall: Bool = false,
  covers_number: Bool = false,
  covers_key: Bool = false,
  covers_fixture: Bool = false,
  // The other key may then have no way to lie.
  is_near_key: Bool = false,
  // The number gets a ring once the party has been there.
  points_at_ring: Bool = false,
}

fn Surroundings.faults(self, key: Key) -> Faults {
  circles = key.circles()
  Faults {
    crosses_wall: circles.any(it => not it.is_inside(@walls)),
    covers_number: circles.any(it => it.touches_box(@number, number_reach)),
    covers_key: circles.any(it => @keys.any(other => it.gap_to(other) < 0.0)),
    covers_fixture: circles.any(
      it => @fixtures.any(fixture => it.touches_box(fixture, at(0.48, 0.48)))
    ),
    is_near_key: circles.any(it => @keys.any(other => it.gap_to(other) < 0.5)),
    points_at_ring: circles[1].center.minus(@number).length() < 1.2,
  }
}

// The best comes first. If it must, a bow moves a little toward the middle of the room.
fn choices_for(tag: Tag, middle: Point) -> List<Key> {
  center = center_of(tag.square)
  inward = middle.minus(center)
  [0.0, 0.2].flat_map(step => bearings.map(toward => Key {
    lock: tag.lock,
    bow: center.moved(inward, step / inward.length()),
    toward,
  }))
}

fn Circle.is_inside(self, walls: [Point]) -> Bool {
  bearings.all(way => surrounds(walls, @center.moved(way, @radius)))
}

fn Circle.gap_to(self, other: Circle) -> F64 {
  @center.minus(other.center).length() - @radius - other.radius
}

// The box reaches this far each way from its middle.
fn Circle.touches_box(self, middle: Point, reach: Point) -> Bool {
  apart = @center.minus(middle)
  at(max(apart.x.abs() - reach.x, 0.0), max(apart.y.abs() - reach.y, 0.0)).length() < @radius
}
