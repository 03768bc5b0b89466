// A window on Show only the map, which faces the table.
import random
import test_tabs { BrowserTab, css, open_tab }
import ./helpers {
  bring_to, copied_link, facing_the_table, floor_tabs, follow, link_to, link_to_no_dungeon,
  party_status, rooms_shown, saved_work, selected_tab, show_only_the_map, started, strokes,
}
import ./rules/names { not_reached }
import ./rules/party { Progress, walk }
import ./rules/recipe { OpenRecipe, Recipe }
import ./rules/work { Work }

with test_tabs

const stopped = "Exploring has stopped."
const show_it_all = "Show the whole players' copy"

fn has_no_map(tab: BrowserTab) -> Bool {
  tab.count(css(".map")) == 0 and tab.screen().contains(stopped)
}

fn expect_no_map_anywhere(tab: BrowserTab) {
  for title in floor_tabs[..] + ["All three"] {
    tab.click(title)
    expect rooms_shown(tab) == 0 and has_no_map(tab)
  }

  tab.set_printing(true)
  expect has_no_map(tab) and tab.texts(css(".printout")) == [stopped]
  tab.set_printing(false)
}

test "when she stops exploring, the table has no map until it's asked for in that window" {
  set_time_limit(120s)
  (hers, theirs) = (started(), facing_the_table())
  follow(hers, [1, 2])
  hers.click("Stop exploring")
  expect_no_map_anywhere(theirs)
  theirs.reload()
  expect_no_map_anywhere(theirs)

  hers.click("Undo")
  expect rooms_shown(theirs) == 2 and not theirs.screen().contains(stopped)
  hers.click("Stop exploring")
  theirs.click(show_it_all)
  expect rooms_shown(theirs) == 8
  theirs.reload()
  expect rooms_shown(theirs) == 8

  hers.click("Start exploring")
  expect rooms_shown(theirs) == 1
  hers.click("Undo")
  expect has_no_map(theirs)
}

test "a link that ends the exploring shows the table nothing, even for a moment" {
  set_time_limit(120s)
  hers = open_tab("/")
  bring_to(hers, "A", 2)
  link = copied_link(hers)
  hers.click("Start exploring")
  follow(hers, [1, 2])
  theirs = facing_the_table()

  _ = always(() => rooms_shown(theirs) <= 2, () => open_tab(link))
  expect has_no_map(theirs)
  hers.click("Regrow")
  expect has_no_map(theirs)

  fourth = facing_the_table()
  fourth.click("All three")
  expect rooms_shown(fourth) == 24
}

test "the table is still told why it has no map when her work then grows no dungeon" {
  set_time_limit(120s)
  (hers, theirs) = (started(), facing_the_table())
  hers.visit(link_to_no_dungeon())
  expect has_no_map(theirs) and theirs.is_visible(show_it_all)
  hers.click("Regrow")
  expect has_no_map(theirs)
}

test "once the dials are brought back, Show only the map starts afresh" {
  set_time_limit(120s)
  (hers, theirs) = (started(), facing_the_table())
  hers.click("Stop exploring")
  for button in ["Bring back the dials", "Show only the map"] {
    theirs.click(button)
    expect rooms_shown(theirs) == 8
  }
}

// What can happen without a press in the table's window.
type Step =
  | start_or_stop
  | undo
  | redo
  | regrow
  | link
  | link_there
  | party_link
  | wipe
  | reload
  | hide

// Its Cellars have three rooms.
const small = Work { recipe: Recipe { open: OpenRecipe { rooms: 9 }, secrets: 0 } }

fn take_step(step: Step, hers: BrowserTab, theirs: BrowserTab) {
  match step {
    :start_or_stop => hers.click(css(".explore"))
    :undo => hers.press("ctrl+z")
    :redo => hers.press("ctrl+shift+z")
    :regrow => hers.press("r")
    :link => hers.visit(link_to(small))
    :link_there => theirs.visit(link_to(small))
    :party_link => hers.visit(link_to(Work { ..small, progress: Progress {} }))
    :wipe => open_tab("/").store(:local, "work", none)
    :reload => theirs.reload()
    :hide => theirs.hide()
  }
}

// Every kind of step comes first in turn, while they're exploring, and the rest follow in any
// order.
test "once it has had the party's map, the table has that or none, whatever happens elsewhere" {
  set_time_limit(120s)
  first = each(0..Step.all.size)
  var rng = random.new(first), steps = Step.all[..] + [Step.start_or_stop]
  rng.shuffle(edit steps)

  (hers, theirs) = (open_tab(link_to(small)), facing_the_table())
  expect rooms_shown(theirs) == 3
  hers.click("Start exploring")
  for step in [Step.all[first]] + steps {
    always(() => rooms_shown(theirs) <= 1, () => take_step(step, hers, theirs))
    if hers.is_visible("Stop exploring") {
      expect rooms_shown(theirs) == 1 and not theirs.screen().contains(stopped)
    } else {
      expect has_no_map(theirs)
    }
  }
}

test "a screen that's turned to the players has no word of secrets, and ignores stray keys" {
  tab = open_tab("/")
  tab.click("Players' copy")
  walls = strokes(tab, "wall")
  tab.click("Show only the map")
  tab.press("r")
  tab.reload()
  expect not tab.screen().lower_ascii().contains("secret") and strokes(tab, "wall") == walls
  tab.click("Bring back the dials")
  expect tab.is_visible("Secrets")
}

test "the keys for Undo and Redo do nothing in the table's window" {
  hers = open_tab("/")
  hers.click("Pin room 5")
  theirs = facing_the_table()
  theirs.press("ctrl+z")
  expect hers.attribute("Pin room 5", "aria-pressed") == "true"
  hers.click("Undo")
  theirs.press("ctrl+shift+z")
  expect hers.is_visible("No rooms pinned")
}

test "the notice about a copied link doesn't follow the map onto the players' screen" {
  tab = open_tab("/")
  tab.click("Players' copy")
  tab.click("Copy link")
  expect tab.screen().contains("It shows the secrets")
  tab.click("Show only the map")
  expect not tab.screen().contains("It shows the secrets")
}

test "whatever she did just before, the players' screen has only what a fresh one would" {
  set_time_limit(120s)
  tab = open_tab("/")
  tab.click(
    each(
      "Regrow",
      "Pin room 25",
      "25. Priest Hole",
      "Print map and room key",
      "Save floor",
      "Copy link",
    )
  )
  fresh = facing_the_table()
  show_only_the_map(tab)
  expect tab.screen() == fresh.screen()
}

test "a screen that faces the players keeps the dials away, even when there's no dungeon" {
  set_time_limit(120s)
  theirs = facing_the_table()
  _ = open_tab(link_to_no_dungeon())
  words = theirs.screen().lower_ascii()
  expect not words.contains("secret") and not words.contains("pinned")
  expect theirs.is_visible("There's no map to show.")
  theirs.click("Bring back the dials")
  expect theirs.has_text(css("main"), "couldn't all be joined up")
    and theirs.is_visible("Unpin all")
}

fn their_screen(tab: BrowserTab) -> (List<Text>, List<Text>) {
  (selected_tab(tab), tab.texts(css(".paper .label-room_number")))
}

test "a second window follows each move, and the progress outlasts Undo, a reload and a link" {
  set_time_limit(120s)
  (hers, theirs) = (started(), facing_the_table())
  for count, (from, to) in [(1, 2), (2, 3), (3, 4), (1, 5)] {
    theirs.click(["I. Cellars", "III. Deeps", "All three", "II. Crypts"][count])
    if to == 5 { hers.click("Mark key A as found") }
    follow(hers, [from, to])
    expect their_screen(theirs).0 == ["I. Cellars"] and their_screen(theirs).1.size == count + 2
    words = theirs.screen().lower_ascii()
    expect ["key", "pin", "secret"].filter(word => words.contains(word)) == []
  }

  follow(hers, [5, 10])
  end = their_screen(theirs)
  expect end == (["II. Crypts"], ["6"])

  hers.click("Undo")
  expect their_screen(theirs).0 == ["I. Cellars"]
  theirs.click("II. Crypts")
  expect theirs.texts(css(".paper .label-notice")) == [not_reached]

  hers.click("Redo")
  theirs.reload()
  friend = open_tab(copied_link(hers), browser: "friend")
  expect party_status(friend) == ["The party is in 10. They hold key A."]
  friend.click("Players' copy")
  expect their_screen(theirs) == end and their_screen(friend) == end

  var edited = saved_work(friend)
  edited.progress = Progress { deeds: (edited.progress?.deeds else []) + walk([23, 24]), latest: 9 }
  kept = hers.stored(:local, "work")
  hers.visit(link_to(edited))
  expect hers.is_visible("That link is damaged, so its dungeon couldn't be opened.")
  expect hers.stored(:local, "work") == kept
}
