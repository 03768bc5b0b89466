// Pinned secret rooms, as she and her players see them.
import test_tabs { BrowserTab, css, open_tab }
import ./app { floor_tabs }

with test_tabs

// The opening dungeon's Priest Hole is pinned, and at Branching 8 the Barracks wants its place.
fn with_priest_hole_in_the_way() -> BrowserTab {
  tab = open_tab("/")
  tab.click("Pin room 25")
  tab.type("Branching", "8")
  tab
}

// Every stroke and label of the players' three floors.
fn players_files(tab: BrowserTab) -> List<Text> {
  tab.click("Players' copy")
  for floor in floor_tabs {
    tab.click(floor)
    tab.click("Save floor")
  }

  tab.downloads().map(file => file.text())
}

test "pinning the Priest Hole doesn't change the players' map at Branching 8" {
  set_time_limit(120s)
  plain = open_tab("/", browser: "other")
  plain.type("Branching", "8")
  expect players_files(with_priest_hole_in_the_way()) == players_files(plain)
}
