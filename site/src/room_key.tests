import test_tabs { BrowserTab, css, open_tab }
import ./helpers { link_to }
import ./rules/dungeon { grown }
import ./rules/recipe { Recipe }
import ./rules/work { Work }

with test_tabs

test "the room key lists just the rooms and keys that are on the map" {
  tab = open_tab("/")
  tab.click(each("I. Cellars", "II. Crypts", "III. Deeps"))
  numbers = tab.texts(css(".margin h3")).map(title => Text(title.cut('.').0))
  expect numbers.size == 9 and numbers == tab.texts(css(".paper .label-room_number"))
  letters = tab.texts(css(".margin .note-key")).map(note => Text(note[4..5]))
  expect letters.sorted() == tab.texts(css(".paper .label-key_letter"))
}

test "the room key is put away while the players' copy is showing" {
  tab = open_tab("/")
  expect tab.count(css(".note-secret")) > 0
  tab.click("Players' copy")
  expect tab.count(css(".note")) == 0
}

const promise = "as if no secret had ever been dug"

fn players_walls(tab: BrowserTab) -> List<Text?> {
  [1, 2, 3].map(floor => tab.attribute(css(".paper .level:nth-of-type({floor}) .pen-wall"), "d"))
}

test "the page promises a map that's the same with no secrets at all, and it is" {
  set_time_limit(120s)
  tab = open_tab(link_to(Work { pins: grown(Recipe {}).secrets.rooms }))
  plain = open_tab("/", browser: "other")
  plain.type("Secrets", "0")
  (dial, value) = each(("Size", "12"), ("Branching", "0"), ("Loops", "12"))
  for screen in [tab, plain] {
    screen.type(dial, value)
    screen.click("Players' copy")
    screen.click("All three")
  }

  expect players_walls(tab) == players_walls(plain) and tab.has_text(css(".margin"), promise)

  // Neither of these regrows the rooms.
  tab.click("Unpin all")
  tab.type("Secrets", "0")
  expect players_walls(tab) == players_walls(plain) and tab.has_text(css(".margin"), promise)
}
