import test_tabs { css, open_tab }

with test_tabs

test "the room key lists just the rooms and keys that are on the map" {
  tab = open_tab("/")
  tab.click(each("I. Cellars", "II. Crypts", "III. Deeps"))
  numbers = tab.texts(css(".margin h3")).map(title => Text(title.cut('.').0))
  expect numbers.size == 9 and numbers == tab.texts(css(".paper .label-room_number"))
  letters = tab.texts(css(".margin .note-key")).map(note => Text(note[4..5]))
  expect letters.sorted() == tab.texts(css(".paper .label-key_letter"))
}

test "the room key is put away while the players' copy is showing" {
  tab = open_tab("/")
  expect tab.count(css(".note-secret")) > 0
  tab.click("Players' copy")
  expect tab.count(css(".note")) == 0
}
