// Links and saved floors.
import json
import test_tabs { BrowserTab, css, open_tab }
import ./helpers { copied_link, link_to, saved_work, strokes }
import ./rules/dungeon { grown }
import ./rules/recipe { OpenRecipe, Pins, Recipe }

with test_tabs

test "a copied link opens the same dungeon in another browser, and only once" {
  tab = open_tab("/")
  tab.click("Pin room 3")
  tab.click("Regrow")

  friend = open_tab(copied_link(tab), browser: "friend")
  expect strokes(friend, "wall") == strokes(tab, "wall") and friend.is_visible("1 room pinned")
  friend.type("Size", "10")
  friend.reload()
  expect friend.value("Size") == "10"
}

test "a link can be pasted into a tab that already has the page, more than once" {
  tab = open_tab("/")
  for _ in 0..2 {
    tab.type("Size", "9")
    tab.visit(link_to(Work {}))
    expect tab.value("Size") == "24" and tab.address() == "/"
  }
}

// What a browser asks the web server for, when it follows this link.
fn request_for(link: Str) -> Text { link.cut('#').0 }

test "a link to a dungeon with every room pinned isn't too long for a web server" {
  tab = open_tab(link_to(Work { pins: grown(Recipe {}).rooms() }))
  tab.click("Regrow")
  expect request_for(copied_link(tab)).size < 8000
}

test "however much is pinned, a link brings a friend all of the work and the server none of it" {
  set_time_limit(120s)
  recipe = Recipe { open: OpenRecipe { rooms: each(9, 42) }, secrets: 9 }
  pins: Pins = if each(false, true) { grown(recipe).rooms() } else { [] }
  work = Work { recipe: recipe.around(pins), pins }
  tab = open_tab(link_to(work))
  link = copied_link(tab)
  expect request_for(link) == "/"
  expect open_tab(link, browser: "friend").stored(:local, "work") == json.encode(work)
}

test "her own dungeon can be brought back after she looks at a link in another tab" {
  tab = open_tab("/")
  tab.click("Regrow")
  tab.click("Pin room 3")
  walls = strokes(tab, "wall")

  open_tab(link_to(Work {})).close()
  expect strokes(tab, "wall") != walls and not tab.is_disabled("Undo")
  tab.click("Undo")
  expect strokes(tab, "wall") == walls and tab.is_visible("1 room pinned")
}

fn title(tab: BrowserTab) -> List<Text> { tab.texts(css(".board .cartouche h2")) }

test "a link of either form opens, and has a notice only if it takes the place of her own dungeon" {
  first = open_tab("/#dungeon=eyJyZWNpcGUiOnsib3BlbiI6eyJzZWVkIjoxMjN9fX0")
  expect not first.screen().contains("link's dungeon") and not first.screen().contains("damaged")

  older = open_tab("/?dungeon=eyJyZWNpcGUiOnsib3BlbiI6eyJzZWVkIjo5MX19fQ")
  expect title(older) == ["The Ashen Vaults of Saint Quill"] and older.address() == "/"
  expect older.is_visible("This is the link's dungeon. Undo brings yours back.")
  older.click("Undo")
  expect title(older) == ["The Whispering Undercroft of King Marrow"]
}

test "an older link, whose code is in the query, opens all of its work" {
  set_time_limit(120s)
  recipe = Recipe { open: OpenRecipe { rooms: 42 }, secrets: 9 }
  pins = grown(recipe).rooms()
  work = Work { recipe: recipe.around(pins), pins }
  tab = open_tab("/?dungeon={work.code()}")
  expect saved_work(tab) == work and tab.address() == "/"
}

test "a damaged link, of either form, leaves her own dungeon alone" {
  tab = open_tab("/")
  tab.type("Size", "10")
  tab.visit(each("/#dungeon=eyJyZWNpc", "/?dungeon=eyJyZWNpc"))
  expect tab.is_visible("That link is damaged, so its dungeon couldn't be opened.")
  expect tab.value("Size") == "10"
}

test "a saved floor is the one on screen, and the players' file holds nothing of the secrets" {
  tab = open_tab("/")
  tab.click("II. Crypts")
  tab.click("Save floor")
  tab.click("Players' copy")
  tab.click("Save floor")
  tab.type("Secrets", "0")
  tab.click("Save floor")

  [hers, theirs, secretless] = tab.downloads() else panic("three files were saved")
  expect (hers.name, theirs.name) == ("floor-2-master.svg", "floor-2-players.svg")
  expect theirs.text().contains(strokes(tab, "hatching"))
  expect theirs.body == secretless.body and theirs.body != hers.body
}

test "on All three, the floor that was last showing is saved, at 70 pixels a square" {
  tab = open_tab("/")
  for button in ["II. Crypts", "All three", "Save floor"] { tab.click(button) }
  [file] = tab.downloads() else panic("one file was saved")
  expect file.name == "floor-2-master.svg" and file.text().contains(`width="2800" height="2240"`)
}
