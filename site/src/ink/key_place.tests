import ../rules/chart { masters_charts }
import ../rules/dungeon { Dials, grown }
import ../rules/key_move { opening_dungeon, shuffled }
import ../rules/names { grid_reference, letter }
import ../rules/plan { LockCount }
import ../rules/recipe { OpenRecipe, Recipe }
import ./pen { Sheet }
import ./symbols

// A key's outline is read back from the strokes. This gives each shape of a path, with a point at
// every fifth of each side.
fn outlines(path: Str) -> List<List<Point>> {
  path.split('M').list()[1..].map(shape => {
    corners = shape.cut('Z').0.split('L').list().map(pair => {
      [x, y] = pair.split(' ').list().filter_map(it => it.to_float()) else panic("it's not a point")
      at(x / 100.0, y / 100.0)
    })

    List.filled_by(5 * corners.size, i => {
      (from, to) = (corners[i / 5], corners[(i / 5 + 1) % corners.size])
      from.moved(to.minus(from), F64(i % 5) / 5.0)
    })
  })
}

fn reaches(outline: [Point], center: Point, across: F64, down: F64) -> Bool {
  outline.any(it => (it.x - center.x).abs() < across and (it.y - center.y).abs() < down)
}

fn faults_on(dungeon: Dungeon, floor: Int) -> List<Text> {
  charted = masters_chart(dungeon, floor)
  var sheet = Sheet(), faults = List<Text>()
  symbols.mark(edit sheet, charted)
  shapes = outlines(sheet.pen(:brass).path)
  expect shapes.size == charted.key_tags.size
  for i, shape in shapes {
    lock = charted.key_tags[i].lock
    walls = room_outline(dungeon.layout.rooms[dungeon.locks[lock].key_room])
    if not shape.all(point => surrounds(walls, point)) {
      faults.push("{letter(lock)} is through the wall")
    }

    if shapes.count(other => other.any(point => reaches(shape, point, 0.06, 0.06))) > 1 {
      faults.push("{letter(lock)} is on a key")
    }

    if charted.stairs.any(stair => reaches(shape, center_of(stair.square), 0.46, 0.46)) {
      faults.push("{letter(lock)} is on stairs")
    }

    for label in sheet.labels {
      (across, down) = match label.lettering {
        :room_number => (0.64, 0.48)
        :stair_sign => (0.68, 0.33)
        :secret_mark => (0.5, 0.5)
        else => continue
      }

      if reaches(shape, label.at, across, down) { faults.push("{letter(lock)} is on {label.text}") }
    }
  }

  faults
}

fn faults_in(dungeon: Dungeon) -> List<Text> { [0, 1, 2].flat_map(it => faults_on(dungeon, it)) }

test "the opening dungeon's keys are inside their rooms, even B in 14" {
  expect faults_in(opening_dungeon([])) == []
}

test "a key keeps from under the chosen room's pin, and its blade from the ring round the number" {
  dungeon = opening_dungeon([("C", each(2, 3, 6, 7, 12, 13, 16))])
  room = dungeon.layout.rooms[dungeon.locks[2].key_room]
  [key] = lay_keys(masters_chart(dungeon, room.floor)).filter(it => it.lock == 2)
    else panic("there's one key C")
  expect key.bow.minus(at(F64(room.area.right()), F64(room.area.top))).length() > 1.1
  expect key.point(at(1.0, 0.32)).minus(center_of_area(room.area)).length() > 0.92
}

test "keys A and B lie in room 4 apart from each other, the number and the S" {
  dungeon = opening_dungeon([("B", 4)])
  expect [0, 1].map(floor => lay_keys(masters_chart(dungeon, floor)).size) == [2, 0]
  expect faults_in(dungeon) == []
}

test "in any dungeon, wherever she has put them, the keys are inside their rooms and in the clear" (
  dials: Dials,
  seed: u16,
) {
  set_time_limit(120s)
  dungeon = grown(Dials { ..dials, locks: 6 }.recipe())
  expect faults_in(dungeon) == [] and faults_in(shuffled(dungeon, seed)) == []
}

fn riddled(seed: Int, locks: LockCount) -> Dungeon {
  open = OpenRecipe {
    seed: u32(seed),
    rooms: 9 + seed % 34,
    branching: seed % 11,
    loops: 12,
    locks,
  }

  grown(Recipe { open, secrets: 9 })
}

test "two keys fit in a cave that's pinched at the corner, and in a tiny hall that has stairs" {
  (seed, number) =
    each((302, 32), (800, 21), (15, 4), (146, 5), (223, 12), (493, 1), (1445, 17), (3108, 9))
  dungeon = riddled(seed, 2).with_keys_in([number - 1, number - 1]) else panic("it's refused")
  expect faults_in(dungeon) == []
}

test "in a tiny hall with three secret doors, a key keeps off the number and every S" {
  expect faults_in(riddled(each(8058, 8098), 6)) == []
}

test "no square has two sets of stairs, or stairs and a key" (dials: Dials) {
  for chart in masters_charts(grown(dials.recipe())) {
    squares = chart.stairs.map(stair => stair.square) + key_squares(chart).map(tag => tag.square)
    expect not chart.stairs.is_empty() and Set.of(squares).size == squares.size
  }
}

test "the opening dungeon's key A is at the far end of its room from the secret door at P23" {
  charted = masters_chart(grown(Recipe {}), 0)
  expect key_squares(charted).map(tag => grid_reference(charted.site, tag.square)) == ["U20"]
}

fn has_crowded_key(recipe: Recipe) -> Bool {
  masters_charts(grown(recipe)).any(
    chart => chart.doors.any(
      door => door.kind == :secret
        and key_squares(chart).any(tag => tag.square.distance(door.doorway.outside()) <= 2)
    )
  )
}

test "no key is within two squares of a secret door" (dials: Dials) {
  expect not has_crowded_key(Dials { ..dials, locks: 6, secrets: 9 }.recipe())
}

test "nor is one in a room where all the other squares are beside something else" {
  open = OpenRecipe { seed: 1000, rooms: 9, branching: 1, loops: 0, locks: 6 }
  expect not has_crowded_key(Recipe { open, secrets: 9 })
}
