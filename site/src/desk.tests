import test_tabs { css, open_tab }
import ./app { strokes }

with test_tabs

test "the dungeon and its pins are still there after a reload" {
  tab = open_tab("/")
  tab.click("Regrow")
  tab.click("Pin room 2")
  walls = strokes(tab, "wall")
  tab.reload()
  expect strokes(tab, "wall") == walls and tab.attribute("Pin room 2", "aria-pressed") == "true"
}

test "Undo brings back a dungeon that was regrown by mistake" {
  tab = open_tab("/")
  expect tab.is_disabled("Undo")
  first = strokes(tab, "wall")
  tab.press("r")
  second = strokes(tab, "wall")
  tab.click("Undo")
  expect first != second and strokes(tab, "wall") == first
  tab.click("Redo")
  expect strokes(tab, "wall") == second and tab.is_disabled("Redo")
}

test "each drag of a dial is one step to undo" {
  tab = open_tab("/")
  slider = tab.bounding_box("Size")
  for drag in [[0.45, 0.3, 0.15, 0.01], [0.03, 0.4, 0.7, 0.99]] {
    for i, along in drag {
      tab.point_at("Size", along * slider.width, slider.height / 2.0)
      if i == 0 { tab.pointer_down() }
    }

    tab.pointer_up()
  }

  expect tab.value("Size") == "42"
  tab.click("Undo")
  expect tab.value("Size") == "9"
  tab.click("Undo")
  expect tab.value("Size") == "24" and tab.is_disabled("Undo")
}

test "a second window can show the players' copy while the first makes changes" {
  (hers, theirs) = (open_tab("/"), open_tab("/"))
  theirs.click("Regrow")
  theirs.click("Players' copy")
  hers.type("Size", "9")
  hers.type("Secrets", "1")
  expect theirs.count(css(".paper .label-room_number")) == 3
  expect hers.count(css(".paper .label-room_number")) == 4
  expect theirs.is_disabled("Undo")

  // A reload mustn't put the secrets up in front of the table.
  theirs.reload()
  expect theirs.count(css(".paper .label-room_number")) == 3
}

test "random clicking breaks nothing" {
  set_time_limit(120s)
  open_tab("/").run_random_steps(80)
}
