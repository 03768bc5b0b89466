// The page as a whole, and its keyboard shortcuts.
import test_tabs { BrowserTab, css, open_tab }
import ./helpers { bring_to, has_key_a_in, saved_history }

with test_tabs

test "the page fits a phone, a tablet and a laptop" {
  tab = open_tab("/")
  for width in [360, 800, 1280] {
    tab.resize(width, 720)
    expect not tab.overflows_horizontally(css("html"))
    expect tab.bounding_box(css(".paper .map")).height > 280.0
  }
}

fn hold(tab: BrowserTab, chord: Str, repeats: Int) {
  keys = chord.replace("mod", "ctrl").split('+').list().map(key => Text(key))
  for key in keys { tab.key_down(key) }
  for _ in 0..repeats { tab.key_repeat(keys[keys.size - 1]) }
  for key in reverse keys { tab.key_up(key) }
}

test "however long R is held, one Undo brings back her dungeon, and each new press is a step" {
  set_time_limit(480s)
  tab = open_tab("/")
  bring_to(tab, "A", 2)
  hers = tab.stored(:local, "work")
  hold(tab, "r", 150)
  expect tab.stored(:local, "work") != hers
  tab.click("Undo")
  expect tab.stored(:local, "work") == hers and has_key_a_in(tab, 2)

  for _ in 0..3 { tab.press("r") }
  for _ in 0..3 {
    expect tab.stored(:local, "work") != hers
    tab.click("Undo")
  }

  expect tab.stored(:local, "work") == hers
}

test "a held shortcut or button is one step, and only Undo's and Redo's keys repeat" {
  set_time_limit(120s)
  tab = open_tab("/")
  tab.type("Size", "9")
  chords = commands.filter(it => it.id is not :undo | :redo).map(it => it.keys) + ["enter", "space"]
  var steps = 1
  for button in ["Regrow", "Pin room 1"] {
    for chord in chords {
      tab.focus(button)
      hold(tab, chord, 3)
      steps += 1
      expect saved_history(tab).earlier.size == steps
    }
  }

  hold(tab, "mod+z", 3)
  expect saved_history(tab).earlier.size == steps - 4
  hold(tab, "mod+shift+z", 2)
  expect saved_history(tab).earlier.size == steps - 1
}

test "random clicking breaks nothing" {
  set_time_limit(120s)
  open_tab("/").run_random_steps(80)
}
