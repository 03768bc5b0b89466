// The players' copy, which gives no hint of a secret.
import test_tabs { BrowserTab, css, open_tab }
import ./helpers { link_to, on_every_floor, rooms_shown, strokes }
import ./rules/dungeon { grown }
import ./rules/recipe { Recipe }
import ./rules/work { Work }

with test_tabs

test "the players' copy has no secrets or keys, and doesn't stir when secrets are added" {
  tab = open_tab("/")
  expect on_every_floor(tab, "room_number").size == 27
  expect on_every_floor(tab, "secret_mark").size == 7

  tab.click("Players' copy")
  expect on_every_floor(tab, "room_number").size == 24
  expect on_every_floor(tab, "secret_mark") == [] and on_every_floor(tab, "key_letter") == []
  before = (strokes(tab, "hatching"), strokes(tab, "wall"))
  for secrets in ["0", "9"] {
    tab.type("Secrets", secrets)
    expect (strokes(tab, "hatching"), strokes(tab, "wall")) == before
  }
}

test "a second window can show the players' copy while the first makes changes" {
  (hers, theirs) = (open_tab("/"), open_tab("/"))
  theirs.click("Regrow")
  theirs.click("Players' copy")
  hers.type("Size", "9")
  hers.type("Secrets", "1")
  expect rooms_shown(theirs) == 3
  expect rooms_shown(hers) == 4

  // A reload mustn't put the secrets up in front of the table.
  theirs.reload()
  expect rooms_shown(theirs) == 3

  // Undo takes back just the latest change, whichever window made it.
  theirs.click("Undo")
  expect (hers.value("Size"), hers.value("Secrets")) == ("9", "5")
}

const promise = "as if no secret had ever been dug"

fn players_walls(tab: BrowserTab) -> List<Text?> {
  [1, 2, 3].map(floor => tab.attribute(css(".paper .level:nth-of-type({floor}) .pen-wall"), "d"))
}

test "the page promises a map that's the same with no secrets at all, and it is" {
  set_time_limit(120s)
  tab = open_tab(link_to(Work { pins: grown(Recipe {}).secrets.rooms }))
  plain = open_tab("/", browser: "other")
  plain.type("Secrets", "0")
  (dial, value) = each(("Size", "12"), ("Branching", "0"), ("Loops", "12"))
  for screen in [tab, plain] {
    screen.type(dial, value)
    screen.click("Players' copy")
    screen.click("All three")
  }

  expect players_walls(tab) == players_walls(plain) and tab.has_text(css(".margin"), promise)

  // Neither of these regrows the rooms.
  tab.click("Unpin all")
  tab.type("Secrets", "0")
  expect players_walls(tab) == players_walls(plain) and tab.has_text(css(".margin"), promise)
}
