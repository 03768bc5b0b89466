import test_tabs { BoundingBox, css, open_tab, role }
import ./helpers { rooms_shown }

with test_tabs

test "each plumb line is on a square where the room key has stairs down, and then stairs up" {
  tab = open_tab("/")
  tab.type("Loops", "12")
  var down = List<Text>(), up = List<Text>()
  for floor in 0..3 {
    tab.click(role(:tab, floor_title(floor)))
    for note in tab.texts(css(".margin .note-stairs")) {
      square = note.split(' ').list()[2]
      if note.contains("down") { down.push(square) } else { up.push(square) }
    }
  }

  tab.click("All three")
  expect down.size > 2 and down.sorted() == up.sorted()
  expect tab.texts(css(".plumb")).sorted() == down.sorted()
}

test "the stack leaves secrets off the players' copy too, and a floor of it can be opened" {
  tab = open_tab("/")
  tab.click("All three")
  expect rooms_shown(tab) == 27
  tab.click("Players' copy")
  expect rooms_shown(tab) == 24
  tab.click(css(".level-title", text: "II. Crypts"))
  expect tab.is_visible(role(:img, "Map of II. Crypts"))
}

fn is_centered_on(box: BoundingBox, x: F64, y: F64) -> Bool {
  (box.x + box.width / 2.0 - x).abs() < 1.0 and (box.y + box.height / 2.0 - y).abs() < 1.0
}

test "each plumb line runs from the stairs that are drawn on one floor to those on the next" {
  tab = open_tab("/")
  tab.type("Loops", "0")
  tab.click("All three")
  lines = tab.bounding_boxes(css(".paper .plumb line"))
  tops = tab.bounding_boxes(css(".paper .pen-stairs_down"))
  bottoms = tab.bounding_boxes(css(".paper .pen-stairs_up"))
  expect lines.size == 2
  for i, line in lines {
    expect is_centered_on(tops[i], line.x, line.y)
    expect is_centered_on(bottoms[i], line.x, line.y + line.height)
  }
}

test "the smallest dungeon's third floor isn't cut down to \"II. Deeps\"" {
  tab = open_tab("/")
  tab.resize(1400, 900)
  tab.type("Size", "9")
  tab.click("All three")
  title = tab.bounding_box(css(".paper .level-title", text: "III. Deeps"))
  expect title.x >= tab.bounding_box(css(".paper .map")).x
}
