import test_tabs { BrowserTab, css, open_tab }
import ./helpers {
  bring_to, facing_the_table, has_key_a_in, on_every_floor, saved_history, show_only_the_map,
  strokes,
}

with test_tabs

test "the map has the rooms, locks and keys that the dials ask for" {
  tab = open_tab("/")
  tab.type("Size", "9")
  tab.type("Locked doors", "2")
  tab.type("Secrets", "0")
  expect on_every_floor(tab, "room_number") == ["1", "2", "3", "4", "5", "6", "7", "8", "9"]
  expect on_every_floor(tab, "lock_letter") == ["A", "B"]
  expect on_every_floor(tab, "key_letter").sorted() == ["A", "B"]
}

test "each dial says what it came to" {
  tab = open_tab("/")
  for (dial, value) in [
    ("Size", "9"), ("Branching", "0"), ("Loops", "0"), ("Locked doors", "6"), ("Secrets", "3"),
  ] {
    tab.type(dial, value)
  }

  expect tab.texts(css(".dial small")) == [
    "9 rooms on three floors",
    "1 dead end",
    "0 extra routes",
    "6 keys to find",
    "2 hidden rooms, 1 shortcut",
  ]

  // Every corridor is locked, so any loop would get round a lock.
  tab.type("Loops", "5")
  expect tab.is_visible("Space for 0. Try fewer locks.")
}

test "the players' copy has no secrets or keys, and doesn't stir when secrets are added" {
  tab = open_tab("/")
  expect on_every_floor(tab, "room_number").size == 27
  expect on_every_floor(tab, "secret_mark").size == 7

  tab.click("Players' copy")
  expect on_every_floor(tab, "room_number").size == 24
  expect on_every_floor(tab, "secret_mark") == [] and on_every_floor(tab, "key_letter") == []
  before = (strokes(tab, "hatching"), strokes(tab, "wall"))
  for secrets in ["0", "9"] {
    tab.type("Secrets", secrets)
    expect (strokes(tab, "hatching"), strokes(tab, "wall")) == before
  }
}

test "Regrow draws another map, and leaves the dials alone" {
  tab = open_tab("/")
  tab.type("Size", "12")
  before = strokes(tab, "wall")
  tab.click("Regrow")
  expect strokes(tab, "wall") != before and tab.value("Size") == "12"
}

test "a screen that's turned to the players has no word of secrets, and ignores stray keys" {
  tab = open_tab("/")
  tab.click("Players' copy")
  walls = strokes(tab, "wall")
  tab.click("Show only the map")
  tab.press("r")
  tab.reload()
  expect not tab.screen().lower_ascii().contains("secret") and strokes(tab, "wall") == walls
  tab.click("Bring back the dials")
  expect tab.is_visible("Secrets")
}

test "the notice about a copied link doesn't follow the map onto the players' screen" {
  tab = open_tab("/")
  tab.click("Players' copy")
  tab.click("Copy link")
  expect tab.screen().contains("It shows the secrets")
  tab.click("Show only the map")
  expect not tab.screen().contains("It shows the secrets")
}

test "whatever she did just before, the players' screen has only what a fresh one would" {
  set_time_limit(120s)
  tab = open_tab("/")
  tab.click(
    each(
      "Regrow",
      "Pin room 25",
      "25. Priest Hole",
      "Print map and room key",
      "Save floor",
      "Copy link",
    )
  )
  fresh = facing_the_table()
  show_only_the_map(tab)
  expect tab.screen() == fresh.screen()
}

test "the page fits a phone, a tablet and a laptop" {
  tab = open_tab("/")
  for width in [360, 800, 1280] {
    tab.resize(width, 720)
    expect not tab.overflows_horizontally(css("html"))
    expect tab.bounding_box(css(".paper .map")).height > 280.0
  }
}

fn hold(tab: BrowserTab, chord: Str, repeats: Int) {
  keys = chord.replace("mod", "ctrl").split('+').list().map(key => Text(key))
  for key in keys { tab.key_down(key) }
  for _ in 0..repeats { tab.key_repeat(keys[keys.size - 1]) }
  for key in reverse keys { tab.key_up(key) }
}

test "however long R is held, one Undo brings back her dungeon, and each new press is a step" {
  set_time_limit(480s)
  tab = open_tab("/")
  bring_to(tab, "A", 2)
  hers = tab.stored(:local, "work")
  hold(tab, "r", 150)
  expect tab.stored(:local, "work") != hers
  tab.click("Undo")
  expect tab.stored(:local, "work") == hers and has_key_a_in(tab, 2)

  for _ in 0..3 { tab.press("r") }
  for _ in 0..3 {
    expect tab.stored(:local, "work") != hers
    tab.click("Undo")
  }

  expect tab.stored(:local, "work") == hers
}

test "a held shortcut or button is one step, and only Undo's and Redo's keys repeat" {
  set_time_limit(120s)
  tab = open_tab("/")
  tab.type("Size", "9")
  chords = commands.filter(it => it.id is not :undo | :redo).map(it => it.keys) + ["enter", "space"]
  var steps = 1
  for button in ["Regrow", "Pin room 1"] {
    for chord in chords {
      tab.focus(button)
      hold(tab, chord, 3)
      steps += 1
      expect saved_history(tab).earlier.size == steps
    }
  }

  hold(tab, "mod+z", 3)
  expect saved_history(tab).earlier.size == steps - 4
  hold(tab, "mod+shift+z", 2)
  expect saved_history(tab).earlier.size == steps - 1
}
