// What the page tests share. No file of page tests imports another.
import json
import test_tabs { BrowserTab, css, open_tab }
import ./rules/dungeon { grown }
import ./rules/history { History }
import ./rules/recipe { OpenRecipe, Recipe }
import ./rules/work { Work }

// What the page shows.

pub const floor_tabs = ["I. Cellars", "II. Crypts", "III. Deeps"]

// Reads one kind of label from the maps of all three floors.
pub fn on_every_floor(tab: BrowserTab, lettering: Str) -> List<Text> {
  floor_tabs.flat_map(floor => {
    tab.click(floor)
    tab.texts(css(".paper .label-{lettering}"))
  })
}

pub fn strokes(tab: BrowserTab, pen: Str) -> Text {
  tab.attribute(css(".paper .pen-{pen}"), "d") else panic("nothing is drawn")
}

pub fn selected_tab(tab: BrowserTab) -> List<Text> {
  tab.texts(css("[role=tab][aria-selected=true]"))
}

pub fn rooms_shown(tab: BrowserTab) -> Int { tab.count(css(".paper .label-room_number")) }

pub fn their_numbers(tab: BrowserTab) -> List<Text> {
  tab.click("Players' copy")
  on_every_floor(tab, "room_number")
}

// Every stroke and label of the players' three floors.
pub fn players_files(tab: BrowserTab) -> List<Text> {
  tab.click("Players' copy")
  for floor in floor_tabs {
    tab.click(floor)
    tab.click("Save floor")
  }

  tab.downloads().map(file => file.text())
}

// The outline and the description of the one pinned room.
pub fn pinned(tab: BrowserTab) -> (Text?, List<Text>) {
  (tab.attribute(css(".pinned .outline"), "d"), tab.texts(css(".pin[aria-pressed=true] + .sight")))
}

pub fn party_status(tab: BrowserTab) -> List<Text> { tab.texts(css(".party")) }

pub fn has_key_a_in(tab: BrowserTab, room: Int) -> Bool {
  tab.has_text(css("#entry-0"), "Key A is in {room}.")
}

// What the browser has saved.

pub fn saved_work(tab: BrowserTab) -> Work {
  json.try_decode<Work>(tab.stored(:local, "work") else "") else panic("nothing is saved")
}

pub fn saved_history(tab: BrowserTab) -> History {
  json.try_decode<History>(tab.stored(:local, "history") else "") else History {}
}

// What she does.

pub fn choose(tab: BrowserTab, number: Int) {
  tab.click(css(".discoveries .stop", text: "{number}"))
}

pub fn bring_to(tab: BrowserTab, name: Str, number: Int) {
  choose(tab, number)
  tab.click("Bring key {name} here")
}

pub fn started() -> BrowserTab {
  tab = open_tab("/")
  tab.click("Start exploring")
  tab
}

pub fn way(from: Int, to: Int) -> Text { css("#way-{from}-{to} .go") }

pub fn follow(tab: BrowserTab, rooms: [Int]) {
  for i in 1..rooms.size { tab.click(way(rooms[i - 1], rooms[i])) }
}

pub fn show_only_the_map(tab: BrowserTab) {
  tab.click("Players' copy")
  tab.click("Show only the map")
}

pub fn facing_the_table() -> BrowserTab {
  tab = open_tab("/")
  show_only_the_map(tab)
  tab
}

// Links.

pub fn link_to(work: Work) -> Text { "/#dungeon={work.code()}" }

// Presses Copy link, and gives all of the link but its site's name, which a test's tab doesn't
// take.
pub fn copied_link(tab: BrowserTab) -> Text {
  tab.click("Copy link")
  link = tab.copied() else panic("nothing was copied")
  "/{link.cut_last('/').1 else panic("it isn't a link")}"
}

// These ten open rooms of a large dungeon can't be joined up at Size 9, with this seed.
pub fn scattered_pins() -> Work {
  recipe = Recipe { open: OpenRecipe { seed: 1860, rooms: 42 } }
  rooms = grown(recipe).rooms()
  Work { recipe, pins: [0, 8, 10, 13, 15, 17, 21, 27, 28, 36].map(position => rooms[position]) }
}

pub fn link_to_no_dungeon() -> Text { link_to(scattered_pins().with_dial_turned(:size, 9)) }
