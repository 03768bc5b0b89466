// Pinning rooms. What is special to secret ones is in secret_pins.tests.
import test_tabs { css, open_tab }
import ./helpers { link_to, link_to_no_dungeon, pinned, scattered_pins, strokes }

with test_tabs

test "a pinned room stays while the rest regrows, and only a secret one may move" {
  tab = open_tab("/")
  walls = strokes(tab, "wall")
  (button, may_move) = each(("Pin room 3", false), ("Pin room 25", true))
  tab.click(button)
  kept = pinned(tab)
  expect kept.1.size == 1 and strokes(tab, "wall") == walls and tab.is_visible("1 room pinned")

  tab.click("Regrow")
  expect pinned(tab).1 == kept.1 and (may_move or pinned(tab) == kept)
  expect strokes(tab, "wall") != walls
  for (dial, value) in [("Size", "9"), ("Secrets", "0"), ("Size", "40")] {
    tab.type(dial, value)
    expect pinned(tab).1 == kept.1 and (may_move or pinned(tab) == kept)
  }

  tab.click("Unpin all")
  expect tab.count(css(".pinned")) == 0 and tab.is_visible("No rooms pinned")
}

test "pins outrank the size dial, which says so" {
  tab = open_tab("/")
  for room in 1..=5 { tab.click("Pin room {room}") }
  tab.type("Size", "9")
  expect tab.count(css(".pinned")) == 5 and tab.is_visible("11 rooms, to fit your pins")
}

test "pins that can't be joined get an explanation, and a way out" {
  set_time_limit(120s)
  tab = open_tab(link_to_no_dungeon())
  expect tab.has_text(css("main"), "couldn't all be joined up")
    and tab.is_disabled("Print players' copy")
  tab.click("Unpin all")
  tab.click("Regrow")
  expect tab.count(css(".paper .map")) == 1
}

test "after an unlucky roll she's told to regrow, which keeps her pins" {
  set_time_limit(120s)
  tab = open_tab(link_to(scattered_pins()))
  tab.type("Size", "9")
  expect tab.has_text(css("main"), "Regrow to try again")
  tab.click("Regrow")
  expect tab.count(css(".paper .map")) == 1 and tab.is_visible("10 rooms pinned")
}
