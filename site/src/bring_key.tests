// Moving a key from the room key, and the moves that the brief rules out.
import test_tabs { BrowserTab, css, open_tab }
import ./helpers { bring_to, choose, copied_link, floor_tabs, party_status, players_files, way }
import ./rules/dungeon { grown }
import ./rules/grid { Square }
import ./rules/recipe { OpenRecipe, Recipe }

with test_tabs

fn notes(tab: BrowserTab, number: Int) -> List<Text> {
  tab.texts(css("#entry-{number - 1} > .note"))
}

fn reasons(tab: BrowserTab) -> List<Text> { tab.texts(css(".refusal")) }

// Each key's letter and the number of the room that it's in, read from her maps.
fn keys_on_map(tab: BrowserTab, recipe: Recipe = Recipe {}) -> List<Text> {
  rooms = grown(recipe).rooms()
  var found = List<Text>()
  for floor, title in floor_tabs {
    tab.click(title)
    for name in tab.texts(css(".paper .label-key_letter")) {
      [x, y] = ["x", "y"].filter_map(
        axis => tab.attribute(css(".paper .label-key_letter", text: name), axis)?.to_int()
      ) else panic("a label has a place")
      square = Square { x: x.floor_div(100), y: y.floor_div(100) }
      room = rooms.find_where(it => it.floor == floor and it.has(square))
      found.push("{name}{(room else panic("a key is outside the rooms")) + 1}")
    }
  }

  found.sorted()
}

fn her_maps_and_notes(tab: BrowserTab) -> List<Text> {
  floor_tabs.flat_map(floor => {
    tab.click(floor)
    tab.click("Save floor")
    tab.texts(css(".entry > .note")) + [tab.downloads().last()?.text() else panic("none was saved")]
  })
}

fn across(tab: BrowserTab, token: Str, text: Str) -> Text? {
  place = try tab.attribute(css(".discoveries .{token}", text: text), "transform")
  Text(place.cut(' ').0)
}

test "key A goes to 2, and everything but the players' copy follows" {
  set_time_limit(120s)
  tab = open_tab("/")
  expect tab.count(css(".bring-key")) == 0
  bring_to(tab, "A", 2)
  expect notes(tab, 2) == ["Key A is sewn into a banner's hem. It opens the door from 1 to 5."]
  expect notes(tab, 1).has("The east door to 5 is locked. Key A is in 2.")
  expect tab.count(css("#entry-3 .note-treasure")) == 1
    and tab.count(css("#entry-3 .note-key")) == 0
  expect tab.texts(css(".bring-key button")) == ["Bring key B here", "Bring key C here"]
  expect tab.is_focused(css("#entry-1"))
  expect keys_on_map(tab) == ["A2", "B14", "C23"]
  expect across(tab, "key-token", "A") == "translate(58"
    and across(tab, "stop", "2") == "translate(58"
  expect players_files(tab) == players_files(open_tab("/", browser: "other"))
}

test "key B goes to 13, which keeps its treasure, and all is as it was when it comes back" {
  set_time_limit(120s)
  tab = open_tab("/")
  start = her_maps_and_notes(tab)
  bring_to(tab, "B", 13)
  expect notes(tab, 13) == [
    "A search turns up 80 gold and a candle that burns under water.",
    "Key B is in the basin's drain. It opens the door from 7 to 16.",
  ]
  expect tab.count(css("#entry-13 .note-treasure")) == 1
  tab.click("I. Cellars")
  expect notes(tab, 7).has("The south door to 16 is locked. Key B is in 13.")

  bring_to(tab, "B", 14)
  expect her_maps_and_notes(tab) == start
}

test "key B joins A in 4, which then refuses C" {
  set_time_limit(120s)
  tab = open_tab("/")
  bring_to(tab, "B", 4)
  expect tab.is_disabled("Bring key C here")
  expect reasons(tab) == ["Room 4 already has two keys, and can't take another."]
  expect keys_on_map(tab) == ["A4", "B4", "C23"] and tab.count(css(".discoveries .errand")) == 3

  [a, b, _] = tab.bounding_boxes(css(".discoveries .key-token")) else panic("there are three keys")
  room = tab.bounding_box(css(".discoveries .stop", text: "4"))
  expect a.y == b.y and a.x + a.width < b.x and a.x < room.x + room.width / 2.0 < b.x + b.width

  tab.click("Undo")
  expect tab.is_disabled("Undo") and keys_on_map(tab) == ["A4", "B14", "C23"]
}

test "the party finds key A in 2, where it stays through a reload, a link and stopping" {
  set_time_limit(120s)
  tab = open_tab("/")
  bring_to(tab, "A", 2)
  for step in ["Start exploring", way(1, 2), "Mark key A as found", way(1, 5)] { tab.click(step) }

  choose(tab, 3)
  for name in ["A", "B", "C"] { expect tab.is_disabled("Bring key {name} here") }
  expect reasons(tab) == ["No key can be moved while you're exploring."]

  link = copied_link(tab)
  tab.reload()
  for screen in [tab, open_tab(link, browser: "friend")] {
    expect party_status(screen) == ["The party is in 5. They hold key A."]
    expect screen.count(css(".margin .their-number")) == 3
    expect keys_on_map(screen) == ["A2", "B14", "C23"]
  }

  tab.click("Stop exploring")
  expect keys_on_map(tab) == ["A2", "B14", "C23"]
}

test "key C stays in 19 through a pin and Secrets, and its move is one step of Undo" {
  set_time_limit(120s)
  tab = open_tab("/")
  bring_to(tab, "C", 19)
  tab.click("I. Cellars")
  tab.click("Pin room 5")
  tab.type("Secrets", "9")
  expect keys_on_map(tab) == ["A4", "B14", "C19"]

  tab.set_printing(true)
  headings = tab.texts(css(".leaf .entry:has(.note-key) h3"))
  expect headings.map(it => Text(it.cut('.').0)) == ["4", "14", "19"]
  expect tab.texts(css(".leaf .note-lock"))[2].ends_with("Key C is in 19.")
  expect tab.count(css(".leaf .bring-key")) == 0
  printed = tab.attribute(css(".leaf:nth-of-type(4) > .map .pen-brass"), "d")
  tab.set_printing(false)
  expect printed == tab.attribute(css(".paper .pen-brass"), "d")

  tab.click("Undo")
  expect tab.value("Secrets") == "5" and tab.is_visible("1 room pinned")
  tab.click("Undo")
  expect tab.is_visible("No rooms pinned") and keys_on_map(tab) == ["A4", "B14", "C19"]
  tab.click("Undo")
  expect keys_on_map(tab) == ["A4", "B14", "C23"]
  tab.click("Redo")
  expect keys_on_map(tab) == ["A4", "B14", "C19"]
}

test "Size hides the keys afresh, and Undo brings back her move" {
  set_time_limit(120s)
  (tab, plain) = (open_tab("/"), open_tab("/", browser: "other"))
  bring_to(tab, "A", 3)
  for screen in [tab, plain] { screen.type("Size", "30") }
  expect her_maps_and_notes(tab) == her_maps_and_notes(plain)
  expect keys_on_map(tab, recipe: Recipe { open: OpenRecipe { rooms: 30 } })
    == ["A14", "B19", "C29"]
  tab.click("Undo")
  expect tab.value("Size") == "24" and keys_on_map(tab) == ["A3", "B14", "C23"]
}

test "a move that would leave a key out of reach is refused, and the entry says why" {
  set_time_limit(120s)
  tab = open_tab("/")
  tab.click("25. Priest Hole")
  expect reasons(tab) == ["No key can go in a secret room, since the party may never find it."]
  expect tab.count(css(".bring-key button")) == 3 and tab.is_disabled("Bring key B here")

  bring_to(tab, "C", 16)
  choose(tab, 24)
  expect reasons(tab) == [
    "Key A can't go here, behind its own door.",
    "Key B can't go here. The way here needs key C, which the party can't reach without key B.",
    "Key C can't go here, behind its own door.",
  ]
  for name in ["A", "B", "C"] { expect tab.is_disabled("Bring key {name} here") }
}

test "with no locks there's nothing to offer" {
  tab = open_tab("/")
  expect tab.has_text(css(".margin"), "bring a key")
  tab.type("Locked doors", "0")
  choose(tab, 2)
  expect tab.count(css(".bring-key")) == 0 and not tab.has_text(css(".margin"), "bring a key")
}

test "two windows can take turns to move keys, and each refuses what the other has ruled out" {
  set_time_limit(120s)
  (one, other) = (open_tab("/"), open_tab("/"))
  choose(other, 24)
  expect not other.is_disabled("Bring key B here")
  bring_to(one, "C", 16)
  expect other.is_disabled("Bring key B here")
  bring_to(other, "B", 19)
  for tab in [one, other] { expect keys_on_map(tab) == ["A4", "B19", "C16"] }
}
