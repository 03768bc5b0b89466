// The dials: what they grow and say, and turning them with a mouse, the keys or a finger.
import json
import random
import test_tabs { BrowserTab, css, open_blank_tab, open_tab }
import ./helpers {
  bring_to, choose, has_key_a_in, link_to, on_every_floor, saved_history, saved_work, strokes,
}
import ./rules/dungeon { grown }
import ./rules/history { History }
import ./rules/recipe { OpenRecipe, Recipe }
import ./rules/work { Work }

with test_tabs

test "the map has the rooms, locks and keys that the dials ask for" {
  tab = open_tab("/")
  tab.type("Size", "9")
  tab.type("Locked doors", "2")
  tab.type("Secrets", "0")
  expect on_every_floor(tab, "room_number") == ["1", "2", "3", "4", "5", "6", "7", "8", "9"]
  expect on_every_floor(tab, "lock_letter") == ["A", "B"]
  expect on_every_floor(tab, "key_letter").sorted() == ["A", "B"]
}

test "each dial says what it came to" {
  tab = open_tab("/")
  for (dial, value) in [
    ("Size", "9"), ("Branching", "0"), ("Loops", "0"), ("Locked doors", "6"), ("Secrets", "3"),
  ] {
    tab.type(dial, value)
  }

  expect tab.texts(css(".dial small")) == [
    "9 rooms on three floors",
    "1 dead end",
    "0 extra routes",
    "6 keys to find",
    "2 hidden rooms, 1 shortcut",
  ]

  // Every corridor is locked, so any loop would get round a lock.
  tab.type("Loops", "5")
  expect tab.is_visible("Space for 0. Try fewer locks.")
}

test "when the loops don't fit, it asks for more rooms with one lock, and for fewer locks with two" {
  tab = open_tab("/")
  for (dial, value) in [("Size", "9"), ("Locked doors", "1"), ("Loops", "12")] {
    tab.type(dial, value)
  }

  expect tab.texts(css("#outcome-loops")) == ["Space for 4. Try more rooms."]
  tab.type("Locked doors", "2")
  expect tab.texts(css("#outcome-loops")) == ["Space for 2. Try fewer locks."]
}

test "Regrow draws another map, and leaves the dials alone" {
  tab = open_tab("/")
  tab.type("Size", "12")
  before = strokes(tab, "wall")
  tab.click("Regrow")
  expect strokes(tab, "wall") != before and tab.value("Size") == "12"
}

// The point of the dial where its thumb, which is 16 pixels wide, has this value.
fn place_of(tab: BrowserTab, dial: Dial, value: Int) -> (F64, F64) {
  track = tab.bounding_box(dial.label)
  along = F64(value - dial.least) / F64(dial.most - dial.least)
  (8.0 + along * (track.width - 16.0), track.height / 2.0)
}

fn point_to(tab: BrowserTab, dial: Dial, value: Int) {
  (x, y) = place_of(tab, dial, value)
  tab.point_at(dial.label, x, y)
}

fn take_hold(tab: BrowserTab, dial: Dial) {
  point_to(tab, dial, tab.value(dial.label).to_int() else panic("a dial has a number"))
  tab.pointer_down()
}

fn drag(tab: BrowserTab, dial: Dial, values: [Int]) {
  take_hold(tab, dial)
  for value in values { point_to(tab, dial, value) }
  tab.pointer_up()
}

test "each drag of a dial is one step to undo" {
  tab = open_tab("/")
  drag(tab, :size, [19, 14, 9])
  drag(tab, :size, [22, 32, 42])
  expect tab.value("Size") == "42"
  tab.click("Undo")
  expect tab.value("Size") == "9"
  tab.click("Undo")
  expect tab.value("Size") == "24" and tab.is_disabled("Undo")
}

test "a drag away and back keeps the dungeon, and the next drag is a step of its own" {
  set_time_limit(120s)
  tab = open_tab("/")
  tab.click("Pin room 5")
  walls = strokes(tab, "wall")
  drag(tab, :size, [26, 24])
  expect tab.is_visible("2. Hall of Banners") and tab.is_visible("25. Priest Hole")

  drag(tab, :size, [30])
  expect tab.value("Size") == "30"
  tab.click("Undo")
  expect tab.value("Size") == "24" and strokes(tab, "wall") == walls
  expect tab.is_visible("1 room pinned")
  tab.click("Undo")
  expect tab.is_visible("No rooms pinned") and tab.is_disabled("Undo")
}

test "a drag away and back keeps her key moves, Undo and Redo" {
  set_time_limit(120s)
  tab = open_tab("/")
  bring_to(tab, "A", 2)
  drag(tab, :loops, [5, 4])
  expect has_key_a_in(tab, 2)
  tab.click("Undo")
  expect has_key_a_in(tab, 4) and tab.is_disabled("Undo")
  drag(tab, :loops, [5, 4])
  tab.click("Redo")
  expect has_key_a_in(tab, 2)
}

// A small dungeon, with a pin that has yet to be used and a key that she has moved.
fn fragile_work() -> Work {
  recipe = Recipe { open: OpenRecipe { rooms: 12 } }
  dungeon = grown(recipe)
  var work = Work { recipe, pins: [dungeon.rooms()[1]] }
  for room in 0..2 {
    if work.recipe.key_rooms is none { work.move_key(dungeon, 0, room) }
  }

  expect work.recipe.key_rooms is not none
  work
}

type Step = away | away_and_back | back_and_away | just_held | arrow_key | undo | redo

// The model is a plain list of her works, in which a drag is one turn to where it's let go.
test "wherever a drag goes, only the value that it's let go at counts" {
  set_time_limit(120s)
  dial = Dial.all[each(0..Dial.all.size)]
  var rng = random.new(Int(dial)), steps = Step.all[..] + [Step.away, :away_and_back, :undo]
  rng.shuffle(edit steps)

  var works: List<Work> = [Work {}, fragile_work()], at = 1
  tab = open_tab(link_to(works[1]))
  for step in [Step.away_and_back] + steps {
    before = works[at].reading(dial)
    other = if before == dial.least { before + 1 } else { before - 1 }
    match step {
      :away => drag(tab, dial, [other])
      :away_and_back => drag(tab, dial, [other, before])
      :back_and_away => drag(tab, dial, [dial.least, before, other])
      :just_held => drag(tab, dial, [])
      :arrow_key => tab.press_in(dial.label, if other < before { "left" } else { "right" })
      :undo => tab.press("ctrl+z")
      :redo => tab.press("ctrl+shift+z")
    }

    if step is :away | :back_and_away | :arrow_key {
      next = works[at].with_dial_turned(dial, other)
      at += 1
      works = works[..at] + [next]
    }

    if step == :undo { at = max(at - 1, 0) }
    if step == :redo { at = min(at + 1, works.size - 1) }
    expect saved_work(tab) == works[at] and tab.value(dial.label) == "{works[at].reading(dial)}"
    expect saved_history(tab) == History { earlier: works[..at], later: works[at + 1..].reversed() }
  }
}

test "the map follows a drag in every window, there and back" {
  set_time_limit(120s)
  (other, tab) = (open_tab("/"), open_tab("/"))
  tab.click("Pin room 5")
  walls = strokes(tab, "wall")
  take_hold(tab, :size)
  point_to(tab, :size, 12)
  expect other.is_visible("12 rooms on three floors")
  expect strokes(tab, "wall") != walls and strokes(other, "wall") == strokes(tab, "wall")
  point_to(tab, :size, 24)
  expect strokes(tab, "wall") == walls and strokes(other, "wall") == walls
}

test "a change that's made in the middle of a drag is kept, and each is one step" {
  set_time_limit(120s)
  (other, tab) = (open_tab("/"), open_tab("/"))
  take_hold(tab, :size)
  point_to(tab, :size, 12)
  each(tab, other).press("r")
  point_to(tab, :size, 14)
  tab.pointer_up()
  expect other.value("Size") == "14" and saved_work(tab).recipe.open.seed != 1

  tab.click("Undo")
  expect tab.value("Size") == "24" and saved_work(tab).recipe.open.seed != 1
  tab.click("Undo")
  expect saved_work(tab) == Work {} and tab.is_disabled("Undo")
}

test "no key can be brought while a drag has changed the map" {
  set_time_limit(120s)
  (other, tab) = (open_tab("/"), open_tab("/"))
  choose(other, 2)
  take_hold(tab, :secrets)
  point_to(tab, :secrets, 7)
  other.click("Bring key A here")
  expect other.value("Secrets") == "7" and has_key_a_in(other, 4)
  tab.pointer_up()
  expect saved_work(other).reading(:secrets) == 7 and has_key_a_in(other, 4)
  other.click("Bring key A here")
  expect other.value("Secrets") == "7" and has_key_a_in(other, 2)
}

test "a drag whose window is reloaded ends there, and one that was left by a crash is dropped" {
  set_time_limit(120s)
  tab = open_tab("/")
  take_hold(tab, :size)
  point_to(tab, :size, 12)
  tab.reload()
  expect tab.value("Size") == "12" and saved_history(tab) == History { earlier: [Work {}] }

  tab.store(:local, "drag", json.encode(Drag { dial: :size, value: 9 }))
  expect tab.value("Size") == "9"
  tab.reload()
  expect tab.value("Size") == "12"
}

test "a drag is dropped if exploring starts before it's let go" {
  set_time_limit(120s)
  (other, tab) = (open_tab("/"), open_tab("/"))
  take_hold(tab, :size)
  point_to(tab, :size, 12)
  other.click("Start exploring")
  tab.pointer_up()
  other.click("Stop exploring")
  expect tab.value("Size") == "24" and saved_work(tab) == Work {}
  tab.press_in("Size", "left")
  expect saved_work(other).reading(:size) == 23
}

fn on_a_phone(address: Str) -> BrowserTab {
  tab = open_blank_tab()
  tab.add_touch_screen()
  tab.resize(390, 800)
  tab.visit(address)
  tab
}

fn scroll_to_middle(tab: BrowserTab, dial: Dial) {
  tab.scroll_by(css("html"), 0.0, tab.bounding_box(dial.label).y - 400.0)
}

// A finger lands where the dial has this value, and goes to each of these offsets from there.
fn slide_finger(tab: BrowserTab, dial: Dial, value: Int, offsets: [(F64, F64)]) {
  (x, y) = place_of(tab, dial, value)
  tab.finger_down(dial.label, x, y)
  for (across, down) in offsets { tab.finger_move(dial.label, x + across, y + down) }
}

test "a swipe up from a dial only scrolls, and a sideways drag turns it" {
  set_time_limit(120s)
  tab = on_a_phone("/")
  bring_to(tab, "A", 2)
  tab.click("Pin room 5")
  tab.click("Undo")

  scroll_to_middle(tab, :size)
  top = tab.bounding_box("Size").y
  slide_finger(tab, :size, 39, [(0.0, -150.0)])
  tab.finger_up()
  expect tab.bounding_box("Size").y < top - 100.0
  expect tab.value("Size") == "24" and has_key_a_in(tab, 2)
  tab.click("Redo")
  expect tab.attribute("Pin room 5", "aria-pressed") == "true"

  slide_finger(tab, :size, 24, [(place_of(tab, :size, 30).0 - place_of(tab, :size, 24).0, 0.0)])
  tab.finger_up()
  expect tab.value("Size") == "30" and tab.is_visible("30 rooms on three floors")
  tab.click("Undo")
  expect tab.value("Size") == "24" and has_key_a_in(tab, 2)
}

fn readings(tab: BrowserTab) -> List<Text> { tab.texts(css(".dial b")) }
fn thumbs(tab: BrowserTab) -> List<Text> { Dial.all.map(dial => tab.value(dial.label)) }

test "no swipe up or down from any dial changes anything, even for a moment" {
  set_time_limit(120s)
  dial = Dial.all[each(0..Dial.all.size)]
  var rng = random.new(Int(dial))
  tab = on_a_phone(link_to(fragile_work()))
  (before, history) = (readings(tab), saved_history(tab))
  for down in [-120.0, 120.0, -30.0, 30.0] {
    scroll_to_middle(tab, dial)
    top = tab.bounding_box(dial.label).y
    landing = rng.between(dial.least, dial.most)

    // It leans toward the middle of the dial, by up to 30 degrees.
    lean = down.abs() * rng.float()
      * if 2 * landing < dial.least + dial.most { 0.57 } else { -0.57 }
    always(
      () => readings(tab) == before,
      () => {
        slide_finger(tab, dial, landing, [(lean, down)])
        tab.finger_up()
      },
    )

    expect (tab.bounding_box(dial.label).y - top) * down > 0.0 and thumbs(tab) == before
    expect saved_work(tab) == fragile_work() and saved_history(tab) == history
  }
}

test "a tap turns a dial, the map follows a finger, and a touch that's cut short is dropped" {
  set_time_limit(120s)
  tab = on_a_phone("/")
  scroll_to_middle(tab, :size)
  slide_finger(tab, :size, 12, [])
  tab.finger_up()
  expect tab.is_visible("12 rooms on three floors")

  across = place_of(tab, :size, 20).0 - place_of(tab, :size, 12).0
  slide_finger(tab, :size, 12, [(across, 0.0), (0.0, 0.0)])
  tab.finger_up()
  slide_finger(tab, :size, 12, [(across, 0.0)])
  expect tab.is_visible("20 rooms on three floors")
  tab.cancel_touch()
  expect tab.value("Size") == "12" and tab.is_visible("12 rooms on three floors")
  expect saved_history(tab) == History { earlier: [Work {}] }
}

test "a finger's gesture is a tap until it has strayed, and then goes by its longer side" {
  sign = each(1.0, -1.0)
  for (across, down, expected) in [
    (0.0, 0.0, Gesture.tap), (15.0, 15.0, :tap), (16.0, 0.0, :sideways), (41.0, 40.0, :sideways),
    (0.0, 16.0, :swipe), (40.0, 40.0, :swipe),
  ] {
    expect gesture(sign * across, down) == expected and gesture(across, sign * down) == expected
  }
}
