// Moving the party from the room key.
import test_tabs { BrowserTab, css, open_tab }
import ./helpers {
  follow, link_to, on_every_floor, party_status, selected_tab, started, their_numbers, way,
}
import ./rules/party_chart { with_cache_off_the_sheet }

with test_tabs

fn find_door(tab: BrowserTab, from: Int, to: Int) {
  tab.click("Mark as found: the secret door from {from} to {to}")
}

fn needs_key_a(tab: BrowserTab, from: Int, to: Int) -> Bool {
  tab.is_disabled(way(from, to)) and tab.has_text(css("#way-{from}-{to}"), "Needs key A.")
}

fn headings(tab: BrowserTab) -> List<Text> { tab.texts(css(".margin h3:has(.their-number)")) }

test "they fetch key A, unlock room 5 and take its stairs" {
  set_time_limit(120s)
  tab = started()
  expect tab.texts(css(".go")) == ["West wall to 2", "East wall to 5", "West wall to 25"]
  expect needs_key_a(tab, 1, 5) and not tab.is_visible("Mark key A as found")
  follow(tab, [1, 2, 3, 4])
  expect needs_key_a(tab, 1, 5) and party_status(tab) == ["The party is in 4. They hold no keys."]

  tab.click("Mark key A as found")
  follow(tab, [1, 5])
  expect tab.texts(css("#entry-4 .go")) == ["West wall to 1", "East wall to 6", "Stairs down to 10"]
  follow(tab, [5, 10])
  expect headings(tab) == ["10. Embalming Room their 6"] and tab.is_focused(css("#entry-9"))
  expect party_status(tab) == ["The party is in 10. They hold key A."]

  // Those stairs take her to the Crypts again, though the party is there already.
  tab.click("I. Cellars")
  follow(tab, [5, 10])
  expect tab.is_focused(css("#entry-9"))

  tab.click("Players' copy")
  expect on_every_floor(tab, "stair_sign") == ["▼6", "▲5"]
}

test "a secret door gets them round lock A, which then stops them from behind" {
  set_time_limit(120s)
  tab = started()
  follow(tab, [1, 2, 3, 4])
  expect tab.is_disabled(way(4, 7))
  find_door(tab, 4, 7)
  follow(tab, [4, 7, 6, 5])
  expect headings(tab).has("7. Drill Hall their 5") and not tab.is_disabled(way(7, 4))
  expect needs_key_a(tab, 5, 1)

  tab.click("Players' copy")
  expect on_every_floor(tab, "secret_mark") == ["S", "S"]
  expect tab.has_text(css(".controls .legend"), "Secret door")
}

test "they force lock A, and the rooms keep the numbers of the order that they entered them in" {
  set_time_limit(120s)
  tab = started()
  tab.click("Force lock A")
  follow(tab, [1, 5, 10, 9, 6])
  tab.click("II. Crypts")
  find_door(tab, 9, 27)
  follow(tab, [9, 27])
  expect headings(tab).map(it => Text(it.cut('.').0) + it[it.size - 2..]) == ["9 4", "10 3", "27 6"]

  tab.click("I. Cellars")
  follow(tab, [6, 5])
  expect party_status(tab) == ["The party is in 5. They hold no keys, and have forced lock A."]
  expect tab.texts(css(".entry.latest h3")) == ["5. Armory their 2"]
  expect their_numbers(tab) == ["1", "2", "5", "3", "4", "6"]
}

test "her window stays on All three as the party takes the stairs, and its room key follows" {
  set_time_limit(120s)
  tab = started()
  tab.click("Force lock A")
  follow(tab, [1, 5])
  tab.click("All three")
  follow(tab, [5, 10])
  expect selected_tab(tab) == ["All three"] and tab.texts(css(".margin h2")) == ["II. Crypts"]
}

test "a secret way still says so once it's found, from either end, and an open one never does" {
  set_time_limit(120s)
  tab = started()
  tab.click("Force lock A")
  follow(tab, [1, 5, 10, 9])
  expect tab.texts(css("#way-9-27 .note-secret")) == ["Secret."]
  find_door(tab, 9, 27)
  expect tab.texts(css("#way-9-27 .note-secret")) == ["Secret, and found."]
  follow(tab, [9, 27])
  expect tab.texts(css(".ways-out li:has(.note-secret) .go"))
    == ["West wall to 27", "East wall to 9"]
  expect tab.texts(css("#way-9-10")) == ["West wall to 10"]
}

test "starting, each mark, each move and stopping are one step of Undo apiece" {
  set_time_limit(120s)
  tab = open_tab("/")
  var saves = List<Text?>()
  for step in [
    "Start exploring",
    "Force lock A",
    "Mark as found: the secret door from 1 to 25",
    way(1, 25),
    way(25, 1),
    "Stop exploring",
  ] {
    tab.click(step)
    saves.push(tab.stored(:local, "work"))
  }

  for save in reverse saves {
    expect tab.stored(:local, "work") == save
    tab.click("Undo")
  }

  expect tab.is_disabled("Undo") and tab.is_visible("Start exploring")
}

test "two windows can take turns to move the one party" {
  set_time_limit(120s)
  (one, other) = (started(), open_tab("/"))
  follow(one, [1, 2])
  follow(other, [2, 3])
  follow(one, [3, 4])
  other.click("Mark key A as found")
  for tab in [one, other] {
    expect party_status(tab) == ["The party is in 4. They hold key A."]
  }
}

test "their sheet grows to take in a secret room, and keeps its grid references" {
  set_time_limit(120s)
  tab = open_tab(link_to(with_cache_off_the_sheet()))
  tab.click("Start exploring")
  tab.click("Force lock B")
  follow(tab, [1, 6])
  tab.click("Players' copy")
  rulers = tab.texts(css(".paper .label-ruler"))
  expect tab.attribute(css(".paper .map"), "viewBox") == "-1400 -1100 2800 2200"

  tab.click("Game master")
  expect tab.texts(way(6, 10)) == ["East wall to 10"]
  find_door(tab, 6, 10)
  follow(tab, [6, 10])
  expect headings(tab).has("10. Smugglers' Cache their 3")
  tab.click("Players' copy")
  expect tab.attribute(css(".paper .map"), "viewBox") == "-2300 -1800 4600 3600"
  expect tab.texts(css(".paper .label-ruler")) == rulers
}
