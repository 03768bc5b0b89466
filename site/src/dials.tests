// Dragging the dials, with a real pointer.
import test_tabs { BrowserTab, css, open_tab }
import ./app { strokes }
import ./bring_key { bring_to }

with test_tabs

// The point of the dial where its thumb, which is 16 pixels wide, has this value.
fn place_of(tab: BrowserTab, dial: Dial, value: Int) -> (F64, F64) {
  track = tab.bounding_box(dial.label)
  along = F64(value - dial.least) / F64(dial.most - dial.least)
  (8.0 + along * (track.width - 16.0), track.height / 2.0)
}

fn point_to(tab: BrowserTab, dial: Dial, value: Int) {
  (x, y) = place_of(tab, dial, value)
  tab.point_at(dial.label, x, y)
}

fn take_hold(tab: BrowserTab, dial: Dial) {
  point_to(tab, dial, tab.value(dial.label).to_int() else panic("a dial has a number"))
  tab.pointer_down()
}

fn drag(tab: BrowserTab, dial: Dial, values: [Int]) {
  take_hold(tab, dial)
  for value in values { point_to(tab, dial, value) }
  tab.pointer_up()
}

fn has_key_a_in(tab: BrowserTab, room: Int) -> Bool {
  tab.has_text(css("#entry-0"), "Key A is in {room}.")
}

test "a drag away and back keeps the dungeon, and the next drag is a step of its own" {
  set_time_limit(120s)
  tab = open_tab("/")
  tab.click("Pin room 5")
  walls = strokes(tab, "wall")
  drag(tab, :size, [26, 24])
  expect tab.is_visible("2. Hall of Banners") and tab.is_visible("25. Priest Hole")

  drag(tab, :size, [30])
  expect tab.value("Size") == "30"
  tab.click("Undo")
  expect tab.value("Size") == "24" and strokes(tab, "wall") == walls
  expect tab.is_visible("1 room pinned")
  tab.click("Undo")
  expect tab.is_visible("No rooms pinned") and tab.is_disabled("Undo")
}

test "a drag away and back keeps her key moves, Undo and Redo" {
  set_time_limit(120s)
  tab = open_tab("/")
  bring_to(tab, "A", 2)
  drag(tab, :loops, [5, 4])
  expect has_key_a_in(tab, 2)
  tab.click("Undo")
  expect has_key_a_in(tab, 4) and tab.is_disabled("Undo")
  drag(tab, :loops, [5, 4])
  tab.click("Redo")
  expect has_key_a_in(tab, 2)
}
