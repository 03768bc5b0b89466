import test_tabs { css, open_tab }
import ./rules/dungeon { small_dungeon }

test "the trail follows the route, and goes through the stairs' square on both floors" {
  dungeon = small_dungeon()
  expect trail(dungeon, 4, 0)
    == "M-50 350L50 350L150 350L270 350"
      + "M430 350L550 350L650 350L750 350L850 350L950 350L1070 350"
      + "M1093 293L950 150"
  expect trail(dungeon, 4, 1) == "M950 150L1093 293"
  expect trail(dungeon, 4, 2) == ""
}

test "a room can be chosen and pinned on the map itself" with test_tabs {
  tab = open_tab("/")
  tab.resize(1400, 900)
  numbers = tab.bounding_boxes(css(".paper .label-room_number"))
  outlines = tab.bounding_boxes(css(".target .outline"))
  for i in 0..9 { expect outlines[i].overlaps(numbers[i]) }

  tab.click(css("[data-room='4'] .outline"))
  expect tab.texts(css(".entry.chosen h3"))[0].starts_with("4. ") and tab.count(css(".trail")) == 1
  tab.click(css("[data-room='4'] .pin"))
  expect tab.attribute("Pin room 4", "aria-pressed") == "true"
}
