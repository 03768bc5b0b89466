// A window on Show only the map, which faces the table.
import test_tabs { BrowserTab, css, open_tab }
import ./app { floor_tabs }
import ./bring_key { bring_to }
import ./exploring { started }
import ./ways_out { follow }

with test_tabs

const stopped = "Exploring has stopped."
const show_it_all = "Show the whole players' copy"

fn facing_the_table() -> BrowserTab {
  tab = open_tab("/")
  tab.click("Players' copy")
  tab.click("Show only the map")
  tab
}

fn rooms_shown(tab: BrowserTab) -> Int { tab.count(css(".paper .label-room_number")) }

fn has_no_map(tab: BrowserTab) -> Bool {
  tab.count(css(".map")) == 0 and tab.screen().contains(stopped)
}

fn expect_no_map_anywhere(tab: BrowserTab) {
  for title in floor_tabs[..] + ["All three"] {
    tab.click(title)
    expect rooms_shown(tab) == 0 and has_no_map(tab)
  }

  tab.set_printing(true)
  expect has_no_map(tab)
  tab.set_printing(false)
}

test "when she stops exploring, the table has no map until it's asked for in that window" {
  set_time_limit(120s)
  (hers, theirs) = (started(), facing_the_table())
  follow(hers, [1, 2])
  hers.click("Stop exploring")
  expect_no_map_anywhere(theirs)
  theirs.reload()
  expect_no_map_anywhere(theirs)

  hers.click("Undo")
  expect rooms_shown(theirs) == 2 and not theirs.screen().contains(stopped)
  hers.click("Stop exploring")
  theirs.click(show_it_all)
  expect rooms_shown(theirs) == 8
  theirs.reload()
  expect rooms_shown(theirs) == 8

  hers.click("Start exploring")
  expect rooms_shown(theirs) == 1
  hers.click("Undo")
  expect has_no_map(theirs)
}

test "a link that ends the exploring shows the table nothing, even for a moment" {
  set_time_limit(120s)
  hers = open_tab("/")
  bring_to(hers, "A", 2)
  hers.click("Copy link")
  link = "/#{(hers.copied() else "").cut('#').1 else panic("nothing was copied")}"
  hers.click("Start exploring")
  follow(hers, [1, 2])
  theirs = facing_the_table()

  _ = always(() => rooms_shown(theirs) <= 2, () => open_tab(link))
  expect has_no_map(theirs)
  hers.click("Regrow")
  expect has_no_map(theirs)

  fourth = facing_the_table()
  fourth.click("All three")
  expect rooms_shown(fourth) == 24
}
