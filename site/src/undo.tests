// Her saved work, and Undo.
import random
import test_tabs { open_tab }
import ./helpers { link_to, strokes }
import ./rules/plan { RoomCount }
import ./rules/recipe { OpenRecipe, Recipe }
import ./rules/work { Work }

with test_tabs

test "the dungeon and its pins are still there after a reload" {
  tab = open_tab("/")
  tab.click("Regrow")
  tab.click("Pin room 2")
  walls = strokes(tab, "wall")
  tab.reload()
  expect strokes(tab, "wall") == walls and tab.attribute("Pin room 2", "aria-pressed") == "true"
}

test "Undo brings back a dungeon that was regrown by mistake" {
  tab = open_tab("/")
  expect tab.is_disabled("Undo")
  first = strokes(tab, "wall")
  tab.press("r")
  second = strokes(tab, "wall")
  tab.click("Undo")
  expect first != second and strokes(tab, "wall") == first
  tab.click("Redo")
  expect strokes(tab, "wall") == second and tab.is_disabled("Redo")
}

type Step = turn_dial | open_link | undo | redo | reload | change_tabs

fn link_to_size(rooms: RoomCount) -> Text {
  link_to(Work { recipe: Recipe { open: OpenRecipe { rooms }, secrets: 0 } })
}

// Each dungeon has a size of its own, and the model is a plain list of those.
test "Undo reaches every earlier dungeon, through any links, reloads and tabs" {
  set_time_limit(120s)
  var rng = random.new(each(0..3)), steps = Step.all[..] + Step.all
  rng.shuffle(edit steps)

  var tabs = [open_tab(link_to_size(9)), open_tab("/")]
  var sizes: List<Int> = [24, 9], at = 1
  for i, step in steps {
    match step {
      :turn_dial | :open_link => {
        if step == :open_link {
          open_tab(link_to_size(10 + i)).close()
        } else {
          tabs[0].type("Size", "{10 + i}")
        }

        at += 1
        sizes = sizes[..at] + [10 + i]
      }
      :undo => {
        tabs[0].press("ctrl+z")
        at = max(at - 1, 0)
      }
      :redo => {
        tabs[0].press("ctrl+shift+z")
        at = min(at + 1, sizes.size - 1)
      }
      :reload => tabs[0].reload()
      :change_tabs => tabs.swap(0, 1)
    }

    expect tabs[0].value("Size") == "{sizes[at]}"
  }

  for size in reverse sizes[..at] {
    expect not tabs[0].is_disabled("Undo")
    tabs[0].click("Undo")
    expect tabs[0].value("Size") == "{size}"
  }

  expect tabs[0].is_disabled("Undo")
}

test "Undo still works when the browser has no room to save" {
  tab = open_tab("/")
  tab.type("Size", "9")
  tab.set_storage_full(true)
  for room in [1, 2] { tab.click("Pin room {room}") }
  tab.click("Undo")
  expect tab.is_visible("1 room pinned")
  for _ in 0..2 { tab.click("Undo") }
  expect tab.value("Size") == "24" and tab.is_disabled("Undo")
}
