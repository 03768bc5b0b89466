import test_tabs { css, open_tab, role }

with test_tabs

test "each plumb line is on a square where the room key has stairs down, and then stairs up" {
  tab = open_tab("/")
  tab.type("Loops", "12")
  var down = List<Text>(), up = List<Text>()
  for floor in 0..3 {
    tab.click(role(:tab, floor_title(floor)))
    for note in tab.texts(css(".margin .note-stairs")) {
      square = note.split(' ').list()[2]
      if note.contains("down") { down.push(square) } else { up.push(square) }
    }
  }

  tab.click("All three")
  expect down.size > 2 and down.sorted() == up.sorted()
  expect tab.texts(css(".plumb")).sorted() == down.sorted()
}

test "the stack leaves secrets off the players' copy too, and a floor of it can be opened" {
  tab = open_tab("/")
  tab.click("All three")
  expect tab.count(css(".paper .label-room_number")) == 27
  tab.click("Players' copy")
  expect tab.count(css(".paper .label-room_number")) == 24
  tab.click(css(".level-title", text: "II. Crypts"))
  expect tab.is_visible(role(:img, "Map of II. Crypts"))
}
