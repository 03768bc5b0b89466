import test_tabs { BrowserTab, css, open_tab }
import ./helpers { strokes }
import ./rules/dungeon { small_dungeon }

test "the trail follows the route, and goes through the stairs' square on both floors" {
  dungeon = small_dungeon()
  expect trail(dungeon, 4, 0)
    == "M-50 350L50 350L150 350L270 350"
      + "M430 350L550 350L650 350L750 350L850 350L950 350L1070 350"
      + "M1093 293L950 150"
  expect trail(dungeon, 4, 1) == "M950 150L1093 293"
  expect trail(dungeon, 4, 2) == ""
}

// The outline and the description of the one pinned room.
fn pinned(tab: BrowserTab) -> (Text?, List<Text>) {
  (tab.attribute(css(".pinned .outline"), "d"), tab.texts(css(".pin[aria-pressed=true] + .sight")))
}

test "a pinned room stays while the rest regrows, and only a secret one may move" with test_tabs {
  tab = open_tab("/")
  walls = strokes(tab, "wall")
  (button, may_move) = each(("Pin room 3", false), ("Pin room 25", true))
  tab.click(button)
  kept = pinned(tab)
  expect kept.1.size == 1 and strokes(tab, "wall") == walls and tab.is_visible("1 room pinned")

  tab.click("Regrow")
  expect pinned(tab).1 == kept.1 and (may_move or pinned(tab) == kept)
  expect strokes(tab, "wall") != walls
  for (dial, value) in [("Size", "9"), ("Secrets", "0"), ("Size", "40")] {
    tab.type(dial, value)
    expect pinned(tab).1 == kept.1 and (may_move or pinned(tab) == kept)
  }

  tab.click("Unpin all")
  expect tab.count(css(".pinned")) == 0 and tab.is_visible("No rooms pinned")
}

test "pins outrank the size dial, which says so" with test_tabs {
  tab = open_tab("/")
  for room in 1..=5 { tab.click("Pin room {room}") }
  tab.type("Size", "9")
  expect tab.count(css(".pinned")) == 5 and tab.is_visible("11 rooms, to fit your pins")
}

test "a pinned secret room leaves no mark on the players' copy" with test_tabs {
  tab = open_tab("/")
  tab.click("Pin room 25")
  expect tab.count(css(".target")) == 9
  tab.click("Players' copy")
  walls = strokes(tab, "wall")
  tab.type("Secrets", "1")
  expect tab.count(css(".target")) == 0 and strokes(tab, "wall") == walls
}

test "a secret room that's pinned far out doesn't stretch the players' sheet" with test_tabs {
  // Seed 3, at Size 42.
  link = "/#dungeon=eyJyZWNpcGUiOnsib3BlbiI6eyJzZWVkIjozLCJyb29tcyI6NDJ9fX0"
  (tab, unpinned) = (open_tab(link), open_tab(link, browser: "other"))
  tab.click("Pin room 43")
  kept = pinned(tab)
  tab.type("Size", "9")
  expect pinned(tab) == kept
  expect tab.attribute(css(".paper .map"), "viewBox") == "-2300 -1800 4600 3600"

  tab.click("Players' copy")
  unpinned.type("Size", "9")
  unpinned.click("Players' copy")
  expect tab.attribute(css(".paper .map"), "viewBox") == "-1400 -1100 2800 2200"
  for pen in ["wall", "hatching"] { expect strokes(tab, pen) == strokes(unpinned, pen) }
}

test "a room can be chosen and pinned on the map itself" with test_tabs {
  tab = open_tab("/")
  tab.resize(1400, 900)
  numbers = tab.bounding_boxes(css(".paper .label-room_number"))
  outlines = tab.bounding_boxes(css(".target .outline"))
  for i in 0..9 { expect outlines[i].overlaps(numbers[i]) }

  tab.click(css("[data-room='4'] .outline"))
  expect tab.texts(css(".entry.chosen h3"))[0].starts_with("4. ") and tab.count(css(".trail")) == 1
  tab.click(css("[data-room='4'] .pin"))
  expect tab.attribute("Pin room 4", "aria-pressed") == "true"
}
