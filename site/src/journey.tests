import test_tabs { BoundingBox, BrowserTab, css, open_tab, role }
import ./helpers { choose }
import ./rules/dungeon { Dials, grown }
import ./rules/grid { Area, Square }
import ./rules/key_move { opening_dungeon, shuffled }

with test_tabs

// Nine rooms in one chain. With one lock, that's on the last room.
fn open_chain() -> BrowserTab {
  tab = open_tab("/")
  for (dial, value) in [("Size", "9"), ("Branching", "0"), ("Locked doors", "1")] {
    tab.type(dial, value)
  }

  tab
}

test "the diagram puts a key over the room that the room key names, and its lock over the room that it guards" {
  tab = open_chain()
  expect tab.texts(css(".discoveries .stop")) == ["1", "2", "3", "4", "5", "6", "7", "8", "9"]
  expect tab.attribute(css(".discoveries .lock-token"), "transform") == "translate(984 116)"

  tab.click("III. Deeps")
  note = tab.texts(css(".margin .note-lock"))[0]
  room = note[note.size - 2..note.size - 1].to_int() else panic("the note ends with the key's room")
  expect tab.attribute(css(".discoveries .key-token"), "transform")
    == "translate({16 + 121 * (room - 1)} {[28, 92, 116][(room - 1) / 3]})"
}

test "choosing a room in the diagram goes to its floor, and gives directions" {
  tab = open_chain()
  choose(tab, 9)
  expect tab.attribute(role(:tab, "III. Deeps"), "aria-selected") == "true"
  expect tab.is_visible("1 → 2 → 3 → 4 → 5 → 6 → 7 → 8 → 9, with key A.")
  expect tab.count(css(".way.taken")) == 8

  // The room is gone after a regrowth, and so is the choice.
  tab.click("Regrow")
  expect tab.is_visible("Choose a room to trace the way to it.")
    and tab.count(css(".way.taken")) == 0
}

test "a fork is drawn from the room that it leaves" {
  tab = open_tab("/")
  choose(tab, 5)
  expect tab.is_visible("1 → 5, with key A.")
  expect tab.attribute(css(".way.taken"), "d") == "M16 54C16 86 184 86 184 54"
}

test "at Size 42 with 6 locks, no key or lock touches another, a room, or a line" {
  set_time_limit(120s)
  tab = open_tab("/")
  tab.resize(1280, 800)
  tab.type("Size", "42")
  tab.type("Locked doors", "6")
  tokens = tab.bounding_boxes(css(".discoveries :is(.key-token, .lock-token)"))
  others = tab.bounding_boxes(css(".discoveries :is(.stop, .way:not(.stairs))"))
  expect tokens.size == 12
  for token in tokens {
    space = BoundingBox { ..token, x: token.x - 3.0, width: token.width + 6.0 }
    expect tokens.count(other => other.overlaps(space)) == 1
    expect not others.any(other => other.overlaps(token))
  }
}

// Points along a path that has only the commands that this diagram uses. A rounded corner is cut.
fn points_on(path: Str) -> List<Stop> {
  var spaced = Text(path)
  for command in ["M", "H", "V", "C", "q"] { spaced = spaced.replace(command, ",{command} ") }
  var points = List<Stop>()
  for step in spaced[1..].split(',') {
    n = step.split(' ').list().filter_map(word => word.to_int())
    from = points.last() else Stop { x: n[0], y: n[1] }
    to = match step[..1] {
      "H" => Stop { ..from, x: n[0] }
      "V" => Stop { ..from, y: n[0] }
      "q" => Stop { x: from.x + n[2], y: from.y + n[3] }
      else => Stop { x: n[n.size - 2], y: n[n.size - 1] }
    }

    (a, b) = if step[..1] == "C" {
      (Stop { x: n[0], y: n[1] }, Stop { x: n[2], y: n[3] })
    } else {
      (from, to)
    }

    for t in 0..=200 {
      weights = [(200 - t).pow(3), 3 * t * (200 - t).pow(2), 3 * t * t * (200 - t), t.pow(3)]
      points.push(Stop {
        x: (weights[0] * from.x + weights[1] * a.x + weights[2] * b.x + weights[3] * to.x)
          / 8_000_000,
        y: (weights[0] * from.y + weights[1] * a.y + weights[2] * b.y + weights[3] * to.y)
          / 8_000_000,
      })
    }
  }

  points
}

fn expect_clear(dungeon: Dungeon) {
  stops = stops_for(dungeon.layout.rooms, dungeon.locks)
  errands = errands_for(dungeon.locks, stops)
  tokens = errands.flat_map(it => [
    Area { left: it.key.x - 9, top: it.key.y - 8, width: 28, height: 17 },
    Area { left: it.lock.x - 9, top: it.lock.y - 13, width: 18, height: 22 },
  ])
  ways = dungeon.layout.main_links.flat_map(link => points_on(way_between(stops, link)))
  lines = errands.flat_map(errand => points_on(errand.path()))
  [left, top, width, tall] = view_box(stops, errands)
      .split(' ')
      .list()
      .filter_map(it => it.to_int())
    else panic("a view box has four numbers")
  for token in tokens {
    expect tokens.count(other => other.touches(token.grown(4))) == 1
    expect not ways.any(it => token.grown(2).has(Square { x: it.x, y: it.y }))
    expect not lines.any(it => token.has(Square { x: it.x, y: it.y }))
    expect not stops.any(it => token.grown(11).has(Square { x: it.x, y: it.y }))
    expect Area { left, top, width, height: tall }.encloses(token)
  }

  // Each key is over its own room, and its line goes to its own lock without doubling back.
  for i, errand in errands {
    (room, line) = (stops[dungeon.locks[i].key_room], points_on(errand.path()))
    expect errand.key.y == room.y - 26 and (errand.key.x - room.x).abs() <= 29
    expect stops.all(
      other => (other.x - errand.key.x).abs() >= (room.x - errand.key.x).abs() or other.y != room.y
    )
    expect line.first()?.x == errand.key.x and line.last()?.x == errand.lock.x
    expect line.all(it => (it.x - errand.key.x) * (it.x - errand.lock.x) <= 0)
  }
}

test "in any dungeon, the keys and locks are apart, and no line runs under one" (dials: Dials) {
  set_time_limit(120s)
  expect_clear(grown(Dials { ..dials, locks: 6 }.recipe()))
}

test "that's still so wherever she has put the keys" (dials: Dials, seed: u16) {
  set_time_limit(120s)
  expect_clear(shuffled(grown(Dials { ..dials, locks: 6 }.recipe()), seed))
}

test "two keys can stand over the first room, over a lock, or over the bottom floor's first room" {
  number = each(1, 5, 17)
  expect_clear(opening_dungeon([("B", number), ("C", number)]))
}

test "a key in the last room has a line back to its lock" {
  dungeon = opening_dungeon([("B", 24)])
  expect_clear(dungeon)
  errands = errands_for(dungeon.locks, stops_for(dungeon.layout.rooms, dungeon.locks))
  expect errands.map(it => it.key.x > it.lock.x) == [false, true, false]
}
