import test_tabs { BrowserTab, css, open_tab, role }

with test_tabs

// Nine rooms in one chain. With one lock, that's on the last room.
fn open_chain() -> BrowserTab {
  tab = open_tab("/")
  for (dial, value) in [("Size", "9"), ("Branching", "0"), ("Locked doors", "1")] {
    tab.type(dial, value)
  }

  tab
}

test "the diagram puts a key over the room that the room key names, and its lock over the room that it guards" {
  tab = open_chain()
  expect tab.texts(css(".discoveries .stop")) == ["1", "2", "3", "4", "5", "6", "7", "8", "9"]
  expect tab.attribute(css(".discoveries .lock-token"), "transform") == "translate(984 92)"

  tab.click("III. Deeps")
  note = tab.texts(css(".margin .note-lock"))[0]
  room = note[note.size - 2..note.size - 1].to_int() else panic("the note ends with the key's room")
  expect tab.attribute(css(".discoveries .key-token"), "transform")
    == "translate({16 + 121 * (room - 1)} {[28, 68, 92][(room - 1) / 3]})"
}

test "choosing a room in the diagram goes to its floor, and gives directions" {
  tab = open_chain()
  tab.click(css(".discoveries .stop", text: "9"))
  expect tab.attribute(role(:tab, "III. Deeps"), "aria-selected") == "true"
  expect tab.is_visible("1 → 2 → 3 → 4 → 5 → 6 → 7 → 8 → 9, with key A.")
  expect tab.count(css(".way.taken")) == 8

  // The room is gone after a regrowth, and so is the choice.
  tab.click("Regrow")
  expect tab.is_visible("Choose a room to trace the way to it.")
    and tab.count(css(".way.taken")) == 0
}

test "a fork is drawn from the room that it leaves" {
  tab = open_tab("/")
  tab.click(css(".discoveries .stop", text: "5"))
  expect tab.is_visible("1 → 5, with key A.")
  expect tab.attribute(css(".way.taken"), "d") == "M16 54C16 86 184 86 184 54"
}
