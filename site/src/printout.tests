import test_tabs { BoundingBox, BrowserTab, css, open_tab }
import ./ink/pen { Pen }

with test_tabs

fn printing(button: Str) -> BrowserTab {
  tab = open_tab("/")
  tab.click(button)
  tab.set_printing(true)
  tab
}

test "the game master's pages have every floor, room and key, and no controls" {
  tab = printing("Print map and room key")
  expect tab.count(css(".leaf")) == 4 and tab.count(css(".leaf .entry")) == 27
  expect tab.count(css(".leaf .note-key")) == 3
  expect tab.screen().contains("secret") and not tab.is_visible("Regrow")
}

test "the players' pages don't so much as mention a secret or a key" {
  tab = printing("Print players' copy")
  expect tab.count(css(".leaf")) == 3 and tab.count(css(".leaf .label-room_number")) == 24
  expect tab.count(css(".pen-secret_floor, .pen-secret_door, .pen-brass")) == 0
  words = tab.screen().lower_ascii()
  expect words.contains("stairs down")
    and not words.contains("secret")
    and not words.contains("key")
}

test "each printed floor has the key to its own rooms" {
  tab = printing("Print map and room key")
  for leaf in 2..=4 {
    headings = tab.texts(css(".leaf:nth-of-type({leaf}) .entry h3"))
    expect headings.size == 9
    expect headings.map(title => Text(title.cut('.').0))
      == tab.texts(css(".leaf:nth-of-type({leaf}) .label-room_number"))
  }
}

// Every pen's strokes, and the frame, of the map in this element.
fn map_in(tab: BrowserTab, within: Str) -> List<Text?> {
  strokes = Pen.all
    .map(pen => css("{within} > .map .pen-{pen.name}"))
    .filter(target => tab.count(target) > 0)
    .map(target => tab.attribute(target, "d"))
  strokes + [tab.attribute(css("{within} > .map"), "viewBox")]
}

test "every word and stroke of the players' pages is the same with nine secrets as with none" {
  [plain, riddled] = ["0", "9"].map(secrets => {
    tab = open_tab("/", browser: secrets)
    tab.type("Secrets", secrets)
    tab.click("Print players' copy")
    tab.set_printing(true)
    (tab.screen(), [1, 2, 3].map(leaf => map_in(tab, ".leaf:nth-of-type({leaf})")))
  }) else panic("there are two copies")

  expect plain == riddled and plain.1.all(parts => parts.size > 8)
}

// The box round a line of type is a little taller than its letters, so only its middle is asked
// for.
fn holds_words(frame: BoundingBox, words: BoundingBox) -> Bool {
  frame.x <= words.x
    and words.x + words.width <= frame.x + frame.width
    and frame.y < words.y + words.height / 4.0
    and words.y + words.height * 0.75 < frame.y + frame.height
}

test "no lettering runs off the edge of any printed picture" {
  set_time_limit(120s)
  tab = open_tab("/")
  tab.resize(740, 1000)
  tab.type("Size", each("9", "24", "42"))
  tab.set_printing(true)
  for picture in [1, 2, 3, 4].map(leaf => ".leaf:nth-of-type({leaf}) > .map")
      + [".cover .journey"] {
    frame = tab.bounding_box(css(picture))
    lettering = tab.bounding_boxes(css("{picture} text"))
    expect lettering.size >= 9 and lettering.filter(words => not holds_words(frame, words)) == []
  }
}
