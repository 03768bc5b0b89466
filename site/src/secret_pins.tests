// Pinned secret rooms, as she and her players see them.
import codec
import test_tabs { BrowserTab, css, open_tab }
import ./helpers { copied_link, link_to, pinned, players_files, saved_work, strokes }
import ./rules/dungeon { grown }
import ./rules/grid { Area, Square }
import ./rules/names { grid_reference }
import ./rules/recipe { OpenRecipe, Recipe }
import ./rules/secrets { in_the_way_in, too_many }
import ./rules/work { Work, all_pinned }

with test_tabs

// The opening dungeon's Priest Hole is pinned, and at Branching 8 the Barracks wants its place.
fn with_priest_hole_in_the_way() -> BrowserTab {
  tab = open_tab("/")
  tab.click("Pin room 25")
  tab.type("Branching", "8")
  tab
}

test "pinning the Priest Hole doesn't change the players' map at Branching 8" {
  set_time_limit(120s)
  plain = open_tab("/", browser: "other")
  plain.type("Branching", "8")
  expect players_files(with_priest_hole_in_the_way()) == players_files(plain)
}

const moved = "It has moved to make way, and will go back when its place is free."

// Where room 25 is in the dungeon that the tab has saved.
fn priest_hole(tab: BrowserTab) -> Text {
  dungeon = grown(saved_work(tab).recipe)
  area = dungeon.rooms()[24].area
  [area.corner(), Square { x: area.right() - 1, y: area.bottom() - 1 }]
    .map(square => grid_reference(dungeon.layout.site, square))
    .join(" to ")
}

fn outline(tab: BrowserTab, room: Int) -> Text? {
  tab.attribute(css(".pinned[data-room='{room}'] .outline"), "d")
}

test "a pinned secret room stays where it is if it can" {
  tab = open_tab("/")
  tab.click("Pin room 25")
  before = outline(tab, 25)
  tab.type("Loops", "5")
  expect priest_hole(tab) == "B5 to D7" and outline(tab, 25) == before
  expect not tab.has_text(css(".margin"), moved)
}

test "it moves if it must, with its name, treasure and pin, and a reload or a link shows the same" {
  set_time_limit(120s)
  tab = with_priest_hole_in_the_way()
  walls = strokes(tab, "wall")
  friend = open_tab(copied_link(tab), browser: "friend")
  for screen in [tab, tab, friend] {
    expect screen.is_visible("1. Barracks") and screen.is_visible("25. Priest Hole")
    expect priest_hole(screen) == "B1 to D3" and strokes(screen, "wall") == walls
    expect screen.has_text(css("#entry-24"), "120 gold and a ring that's always warm")
    expect screen.texts(css(".note-pin")) == [moved] and screen.has_text(css("#entry-24"), moved)
    expect screen.attribute("Pin room 25", "aria-pressed") == "true"
    expect outline(screen, 25) is not none and screen.is_visible("1 room pinned")
    screen.reload()
  }
}

test "it's still chosen as it moves, and goes back when its place is free" {
  tab = open_tab("/")
  tab.click("Pin room 25")
  tab.click("25. Priest Hole")
  before = outline(tab, 25)
  for branching in ["8", "5"] {
    tab.type("Branching", branching)
    expect tab.texts(css(".entry.chosen h3")) == ["25. Priest Hole"]
    expect tab.attribute(css(".target.chosen"), "data-room") == "25"
  }

  expect priest_hole(tab) == "B5 to D7" and outline(tab, 25) == before
  expect not tab.has_text(css(".margin"), moved)
}

test "one press lets go of a chosen room that has moved since" {
  tab = with_priest_hole_in_the_way()
  tab.click("25. Priest Hole")
  tab.type("Branching", "5")
  tab.click("25. Priest Hole")
  expect tab.count(css(".chosen")) == 0
}

test "the room in its old place can be pinned too, and no press of a pin moves anything" {
  set_time_limit(120s)
  tab = with_priest_hole_in_the_way()
  walls = strokes(tab, "wall")
  tab.click("Pin room 1")
  expect strokes(tab, "wall") == walls and tab.is_visible("2 rooms pinned")
  barracks = outline(tab, 1)

  tab.click("Regrow")
  expect tab.attribute(css(".pinned:not([data-room='25']) .outline"), "d") == barracks
  expect tab.is_visible("25. Priest Hole") and tab.is_visible("2 rooms pinned")
  regrown = strokes(tab, "wall")
  tab.click("Pin room 25")
  expect strokes(tab, "wall") == regrown and tab.is_visible("1 room pinned")
}

test "a moved room that's unpinned and pinned again is pinned where it is now" {
  tab = with_priest_hole_in_the_way()
  place = priest_hole(tab)
  for _ in 0..2 { tab.click("Pin room 25") }
  expect not tab.has_text(css(".margin"), moved)
  tab.type("Branching", "5")
  expect priest_hole(tab) == place and tab.is_visible("1 room pinned")
}

fn telltale_words(text: Str) -> List<Text> {
  ["pin", "move", "secret"]
    .filter(word => text.lower_ascii().contains(word))
    .map(word => Text(word))
}

test "nothing for the players has a word of a pin, a move or a secret" {
  set_time_limit(120s)
  tab = with_priest_hole_in_the_way()
  expect telltale_words(tab.screen()).size == 3
  expect players_files(tab).map(file => telltale_words(file)) == [[], [], []]
  tab.click("Show only the map")
  expect telltale_words(tab.screen()) == []
  tab.set_printing(true)
  expect tab.count(css(".leaf")) == 3 and telltale_words(tab.screen()) == []
}

test "a room that has no place is named, stays pinned, and comes back when it fits" {
  set_time_limit(120s)
  tab = open_tab(link_to(all_pinned(OpenRecipe { seed: 2119, rooms: 9 }, 9)))
  tab.type("Loops", "5")
  expect tab.is_visible("17 rooms pinned, but 1 couldn't be joined up")
  expect not tab.has_text(css(".margin"), "left out")
  tab.click("III. Deeps")
  expect tab.has_text(css(".margin"), "The True Tomb is left out")
  expect not tab.has_text(css(".margin .entries"), "The True Tomb")

  tab.type("Size", "24")
  expect tab.is_visible("17 rooms pinned") and not tab.has_text(css(".margin"), "left out")
  expect tab.has_text(css(".margin .entries"), "The True Tomb")
}

// Work as it was once saved, with the secret pin in the recipe's open part too.
fn older_work() -> Text {
  `{"recipe":{"open":{"seed":1,"rooms":24,"branching":8,"loops":4,"locks":3,"pins":[PIN]},"secrets":5,"secret_pins":[PIN]},"pins":[PIN]}`.replace(
    "PIN",
    `{"floor":0,"area":{"left":-14,"top":-13,"width":3,"height":3},"shape":"hall","kind":"priest_hole","seed":16060}`,
  )
}

test "an older link, save or Undo step still opens, and its secret room gives way" {
  set_time_limit(120s)
  walls = strokes(with_priest_hole_in_the_way(), "wall")
  linked = open_tab("/#dungeon={codec.base64_url(older_work())}", browser: "linked")
  (saved, undone) = (open_tab("/", browser: "saved"), open_tab("/", browser: "undone"))
  saved.store(:local, "work", older_work())
  undone.store(:local, "history", "\{\"earlier\":[{older_work()}],\"later\":[]}")
  undone.click("Undo")
  for tab in [linked, saved, undone] {
    expect strokes(tab, "wall") == walls and tab.is_visible(moved)
  }
}

fn at_size_12(seed: Int, secrets: Int, pinned: Int?) -> BrowserTab {
  work = Work { recipe: Recipe { open: OpenRecipe { seed: u32(seed) }, secrets } }
  tab = open_tab(link_to(work), browser: if pinned is none { "plain" } else { "tab" })
  if pinned is some(number) { tab.click("Pin room {number}") }
  tab.type("Size", "12")
  tab
}

test "a pinned secret room moves off the way in, and goes back afterward" {
  set_time_limit(120s)
  tab = at_size_12(123, 5, 25)
  pin = saved_work(tab).pins[0]
  expect grown(saved_work(tab).recipe).rooms()[12].area
    == Area { ..pin.area, left: pin.area.left - 3 }
  expect tab.is_visible("13. Priest Hole") and tab.has_text(css("#entry-12"), moved)

  tab.type("Size", "24")
  expect grown(saved_work(tab).recipe).rooms()[24] == pin
  expect tab.is_visible("25. Priest Hole") and not tab.has_text(css(".margin"), moved)
}

test "a pinned room and its passage keep off the way in, and the players' copy doesn't change" {
  set_time_limit(120s)
  (seed, secrets, number, name, has_moved) =
    each((91, 5, 25, "Priest Hole", false), (74, 9, 28, "Smugglers' Cache", true))
  tab = at_size_12(seed, secrets, number)
  expect tab.is_visible("13. {name}") and tab.has_text(css("#entry-12"), moved) == has_moved
  dungeon = grown(saved_work(tab).recipe)
  expect in_the_way_in(dungeon.layout, dungeon.secrets) == []
  expect players_files(tab) == players_files(at_size_12(seed, secrets, none))
}

test "a pinned secret room leaves no mark on the players' copy" {
  tab = open_tab("/")
  tab.click("Pin room 25")
  expect tab.count(css(".target")) == 9
  tab.click("Players' copy")
  walls = strokes(tab, "wall")
  tab.type("Secrets", "1")
  expect tab.count(css(".target")) == 0 and strokes(tab, "wall") == walls
}

test "a secret room that's pinned far out doesn't stretch the players' sheet" {
  // Seed 3, at Size 42.
  link = "/#dungeon=eyJyZWNpcGUiOnsib3BlbiI6eyJzZWVkIjozLCJyb29tcyI6NDJ9fX0"
  (tab, unpinned) = (open_tab(link), open_tab(link, browser: "other"))
  tab.click("Pin room 43")
  kept = pinned(tab)
  tab.type("Size", "9")
  expect pinned(tab) == kept
  expect tab.attribute(css(".paper .map"), "viewBox") == "-2300 -1800 4600 3600"

  tab.click("Players' copy")
  unpinned.type("Size", "9")
  unpinned.click("Players' copy")
  expect tab.attribute(css(".paper .map"), "viewBox") == "-1400 -1100 2800 2200"
  for pen in ["wall", "hatching"] { expect strokes(tab, pen) == strokes(unpinned, pen) }
}

test "secret rooms that have no place are reported, and the players keep their map" {
  set_time_limit(120s)
  tab = open_tab(link_to(Work { pins: too_many }))
  tab.click("Players' copy")
  walls = strokes(tab, "wall")
  tab.type("Secrets", "8")
  expect strokes(tab, "wall") == walls and not tab.is_disabled("Print players' copy")
  tab.click("Game master")
  missing = 24 - tab.count(css(".target.pinned"))
  expect 0 < missing < 24
  expect tab.is_visible("24 rooms pinned, but {missing} couldn't be joined up")
}
