// An evening's exploring, as she and her players see it.
import json
import test_tabs { css, open_tab }
import ./helpers { link_to, on_every_floor, players_files, started, strokes, their_numbers }
import ./rules/dungeon { grown }
import ./rules/names { not_reached }
import ./rules/party { Party, Progress, explore_fairly, walk }
import ./rules/recipe { OpenRecipe, Recipe }
import ./rules/work { Work, in_the_crypts }

with test_tabs

test "at the start the party's map has room 1 alone, on screen, stacked and saved" {
  set_time_limit(120s)
  tab = started()
  expect on_every_floor(tab, "room_number").size == 27 and on_every_floor(tab, "notice") == []
  expect their_numbers(tab) == ["1"]
  expect on_every_floor(tab, "notice") == [not_reached, not_reached]
  expect players_files(tab).map(file => file.contains("been reached")) == [false, true, true]

  tab.click("All three")
  expect tab.texts(css(".paper .label-room_number")) == ["1"]
  expect tab.texts(css(".paper .label-notice")) == [not_reached, not_reached]
}

test "every stroke and label of that map is the same with other secrets or loops" {
  set_time_limit(120s)
  (dial, value) = each(("Secrets", "0"), ("Secrets", "9"), ("Loops", "0"))
  other = open_tab("/", browser: "other")
  other.type(dial, value)
  other.click("Start exploring")
  expect players_files(other) == players_files(started())
}

test "the party's printout has just the floors that they've reached, and no word of a secret" {
  set_time_limit(120s)
  for (tab, maps) in [(started(), 1), (open_tab(link_to(in_the_crypts), browser: "later"), 2)] {
    tab.click("Print players' copy")
    tab.set_printing(true)
    words = tab.screen().lower_ascii()
    expect tab.count(css(".leaf .map")) == maps and words.contains("not yet taken")
    expect not words.contains("deeps")
      and not words.contains("secret")
      and not words.contains("key")
  }
}

test "only stairs that they've taken have a plumb line" {
  set_time_limit(120s)
  tab = open_tab(link_to(in_the_crypts))
  tab.click("All three")
  expect tab.count(css(".paper .plumb")) > 1 and tab.count(css(".paper .pen-entered")) == 1
  tab.click("Players' copy")
  expect tab.texts(css(".paper .plumb")) == ["F18"] and tab.texts(css(".paper .latest")) == ["6"]
}

test "the dungeon holds still while they explore, and Undo brings them back after she stops" {
  set_time_limit(120s)
  tab = open_tab(link_to(in_the_crypts))
  saved = tab.stored(:local, "work")
  tab.press("r")
  expect tab.stored(:local, "work") == saved
    and tab.has_text(css(".controls"), "off while you're exploring")
  for control in ["Regrow", "Size", "Branching", "Loops", "Locked doors", "Secrets"] {
    expect tab.is_disabled(control)
  }

  tab.click("I. Cellars")
  hers = (strokes(tab, "wall"), strokes(tab, "entered"))
  tab.click("Pin room 5")
  expect (strokes(tab, "wall"), strokes(tab, "entered")) == hers and tab.is_visible("1 room pinned")
  expect players_files(tab) == players_files(open_tab(link_to(in_the_crypts), browser: "other"))

  tab.click("Stop exploring")
  expect their_numbers(tab).size == 24 and not tab.is_disabled("Size")
  expect not tab.has_text(css(".controls"), "off while")
  tab.click("Undo")
  expect their_numbers(tab) == ["1", "2", "3", "4", "5", "6"]

  tab.click("Stop exploring")
  tab.click("Start exploring")
  expect their_numbers(tab) == ["1"]
}

test "a save with progress that no party could have made shows only what one could have seen" {
  set_time_limit(120s)
  tab = open_tab("/")
  progress = Progress { deeds: walk([1, 2]) + walk([1, 5, 6]), latest: 99 }
  tab.store(:local, "work", json.encode(Work { progress }))
  expect their_numbers(tab) == ["1", "2"] and tab.is_visible("Stop exploring")
}

// They've been to every open room at Size 42, and are back in her 30.
fn far_in() -> Work {
  recipe = Recipe { open: OpenRecipe { rooms: 42 } }
  var party = Party()
  explore_fairly(edit party, grown(recipe))
  Work { recipe, progress: Progress { ..party.progress(), latest: 29 } }
}

test "on both maps, the latest room has a solid mark that a two-digit number doesn't hide" {
  set_time_limit(120s)
  tab = open_tab(link_to(far_in()))
  tab.resize(1280, 800)
  for reader in ["Game master", "Players' copy"] {
    tab.click(reader)
    number = css(`.paper .label-room_number[stroke-width="0"][fill="#fffdf7"]`)
    expect tab.texts(number).map(text => text.size) == [2]
    expect tab.attribute(css(".paper .pen-latest"), "fill") == "#c4600a"
    (mark, digits) = (tab.bounding_box(css(".paper .pen-latest")), tab.bounding_box(number))
    expect mark.overlaps(digits) and mark.width > 1.5 * digits.width

    tab.click("Save floor")
    expect tab.downloads()
        .last()
        ?.text()
        .contains(`font-size="105" fill="#fffdf7" stroke-width="0"`)
      == true
  }
}
