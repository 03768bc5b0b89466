import test_tabs { BoundingBox, BrowserTab, css, open_tab }
import ./helpers { link_to }
import ./ink/pen { Pen }
import ./rules/recipe { OpenRecipe, Recipe }
import ./rules/samples { hall }
import ./rules/work { Work, in_the_crypts }

with test_tabs

fn printing(button: Str) -> BrowserTab {
  tab = open_tab("/")
  tab.click(button)
  tab.set_printing(true)
  tab
}

test "the game master's pages have every floor, room and key, and no controls" {
  tab = printing("Print map and room key")
  expect tab.count(css(".leaf")) == 4 and tab.count(css(".leaf .entry")) == 27
  expect tab.count(css(".leaf .note-key")) == 3
  expect tab.screen().contains("secret") and not tab.is_visible("Regrow")
}

test "the players' pages don't so much as mention a secret or a key" {
  tab = printing("Print players' copy")
  expect tab.count(css(".leaf")) == 3 and tab.count(css(".leaf .label-room_number")) == 24
  expect tab.count(css(".pen-secret_floor, .pen-secret_door, .pen-brass")) == 0
  words = tab.screen().lower_ascii()
  expect words.contains("stairs down")
    and not words.contains("secret")
    and not words.contains("key")
}

test "each printed floor has the key to its own rooms" {
  tab = printing("Print map and room key")
  for leaf in 2..=4 {
    headings = tab.texts(css(".leaf:nth-of-type({leaf}) .entry h3"))
    expect headings.size == 9
    expect headings.map(title => Text(title.cut('.').0))
      == tab.texts(css(".leaf:nth-of-type({leaf}) .label-room_number"))
  }
}

// Every pen's strokes, and the frame, of the map in this element.
fn map_in(tab: BrowserTab, within: Str) -> List<Text?> {
  strokes = Pen.all
    .map(pen => css("{within} > .map .pen-{pen.name}"))
    .filter(target => tab.count(target) > 0)
    .map(target => tab.attribute(target, "d"))
  strokes + [tab.attribute(css("{within} > .map"), "viewBox")]
}

test "every word and stroke of the players' pages is the same with nine secrets as with none" {
  set_time_limit(120s)
  [plain, riddled] = ["0", "9"].map(secrets => {
    tab = open_tab("/", browser: secrets)
    tab.type("Secrets", secrets)
    tab.click("Print players' copy")
    tab.set_printing(true)
    (tab.screen(), [1, 2, 3].map(leaf => map_in(tab, ".leaf:nth-of-type({leaf})")))
  }) else panic("there are two copies")

  expect plain == riddled and plain.1.all(parts => parts.size > 8)
}

// The box round a line of type is a little taller than its letters, so only its middle is asked
// for.
fn holds_words(frame: BoundingBox, words: BoundingBox) -> Bool {
  frame.x <= words.x
    and words.x + words.width <= frame.x + frame.width
    and frame.y < words.y + words.height / 4.0
    and words.y + words.height * 0.75 < frame.y + frame.height
}

test "no lettering runs off the edge of any printed picture" {
  set_time_limit(120s)
  tab = open_tab("/")
  tab.resize(740, 1000)
  tab.type("Size", each("9", "24", "42"))
  tab.set_printing(true)
  for picture in [1, 2, 3, 4].map(leaf => ".leaf:nth-of-type({leaf}) > .map")
      + [".cover .journey"] {
    frame = tab.bounding_box(css(picture))
    lettering = tab.bounding_boxes(css("{picture} text"))
    expect lettering.size >= 9 and lettering.filter(words => not holds_words(frame, words)) == []
  }
}

test "every printed map says that a square is five feet" {
  leaves = printing(each("Print map and room key", "Print players' copy")).texts(css(".leaf"))
  expect leaves.size >= 3 and leaves.all(words => words.contains("One square is five feet."))
}

test "her printed key has the party's numbers, and no buttons" {
  tab = open_tab(link_to(in_the_crypts))
  tab.set_printing(true)
  expect tab.texts(css(".leaf h3")).has("10. Embalming Room their 6")
  expect tab.count(css(".leaf .their-number")) == 6 and tab.count(css(".leaf button")) == 0
}

// A pin in the far corner calls for the largest sheet that there is.
const on_the_largest_sheet = Work {
  recipe: Recipe { open: OpenRecipe { rooms: 42, pins: [hall(0, 29, 21, :kitchen)] } },
}

// The size of some lettering in a picture, in points. A point is 4/3 of a pixel.
fn points(tab: BrowserTab, picture: Str, size: F64) -> F64 {
  box = tab.bounding_box(css(picture))
  view_box = tab.attribute(css(picture), "viewBox") else panic("there's no picture")
  frame = view_box.split(' ').list().filter_map(number => number.to_float())
  size * min(box.width / frame[2], box.height / frame[3]) * 0.75
}

fn number_in(text: Text?) -> F64 {
  digits = (text else "").bytes.filter(it => it.is_digit())
  digits.utf8_lossy().to_float() else panic("there's no number")
}

test "on A4, every grid reference is at least 7 point, whole, and clear of the next" {
  set_time_limit(120s)
  work = each(
    Work { recipe: Recipe { open: OpenRecipe { rooms: 9 } } },
    Work {},
    Work { recipe: Recipe { open: OpenRecipe { rooms: 42 } } },
    on_the_largest_sheet,
  )
  tab = open_tab(link_to(work))
  tab.resize(718, 1047)
  tab.set_printing(true)
  plumb = tab.attribute(css(".cover .plumb:last-of-type text"), "style")
  expect points(tab, ".cover > .map", number_in(plumb)) >= 7.0

  map = ".leaf:nth-of-type(2) > .map"
  size = tab.attribute(css("{map} .label-ruler:last-of-type"), "font-size")
  expect points(tab, map, number_in(size)) >= 7.0

  labels = tab.bounding_boxes(css("{map} .label-ruler"))
  frame = tab.bounding_box(css(map))
  expect labels.all(it => holds_words(frame, it) and labels.count(other => other.overlaps(it)) == 1)
  expect Set.of(tab.texts(css("{map} .label-ruler"))).size >= 24 + 18
}

// A line of a note is 1.15 times its type, so 9 point gives 13.8 pixels.
test "printed notes are at least 9 point" {
  tab = printing("Print map and room key")
  tab.resize(718, 1047)
  notes = tab.bounding_boxes(css(".leaf :is(.note, .sight)"))
  expect notes.size > 27 and notes.all(it => it.height > 13.7)
}

test "the example in README.md goes as it says" {
  set_time_limit(120s)
  tab = open_tab("/")
  expect tab.is_visible("The Crooked Catacombs of Baron Hob")
  tab.type("Size", "12")
  tab.type("Locked doors", "2")
  expect tab.is_visible("12 rooms on three floors") and tab.is_visible("2 keys to find")
  expect tab.texts(css(".margin .entry:has(.note-key) h3")) == ["4. Record Room"]
  expect tab.texts(css(".margin .entry.secret h3")) == ["13. Forgotten Treasury"]

  for (button, leaves, rooms) in [
    ("Print map and room key", 4, "1 2 3 4 13"),
    ("Print players' copy", 3, "1 2 3 4"),
  ] {
    tab.click(button)
    expect tab.texts(css(".paper .label-room_number")).join(" ") == rooms
    tab.set_printing(true)
    expect tab.count(css(".leaf")) == leaves
    tab.set_printing(false)
  }
}
