import test_tabs { BrowserTab, css, open_tab }

with test_tabs

fn printing(button: Str) -> BrowserTab {
  tab = open_tab("/")
  tab.click(button)
  tab.set_printing(true)
  tab
}

test "the game master's pages have every floor, room and key, and no controls" {
  tab = printing("Print map and room key")
  expect tab.count(css(".leaf")) == 4 and tab.count(css(".leaf .entry")) == 27
  expect tab.count(css(".leaf .note-key")) == 3
  expect tab.screen().contains("secret") and not tab.is_visible("Regrow")
}

test "the players' pages don't so much as mention a secret or a key" {
  tab = printing("Print players' copy")
  expect tab.count(css(".leaf")) == 3 and tab.count(css(".leaf .label-room_number")) == 24
  expect tab.count(css(".pen-secret_floor, .pen-secret_door, .pen-brass")) == 0
  words = tab.screen().lower_ascii()
  expect words.contains("stairs down")
    and not words.contains("secret")
    and not words.contains("key")
}

test "each printed floor has the key to its own rooms" {
  tab = printing("Print map and room key")
  for leaf in 2..=4 {
    headings = tab.texts(css(".leaf:nth-of-type({leaf}) .entry h3"))
    expect headings.size == 9
    expect headings.map(title => Text(title.cut('.').0))
      == tab.texts(css(".leaf:nth-of-type({leaf}) .label-room_number"))
  }
}
