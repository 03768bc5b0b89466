import test_tabs { css, open_blank_tab, open_tab }

with test_tabs

test "the zoom buttons don't cover the ruler on a laptop" {
  tab = open_tab("/")
  for (width, height) in [(1440, 900), (1280, 800)] {
    tab.resize(width, height)
    buttons = tab.bounding_box(css(".zoomable-buttons"))
    expect tab.bounding_boxes(css(".paper .label-ruler")).count(it => it.overlaps(buttons)) == 0
  }
}

test "on any screen, the whole map and the zoom buttons are on the paper, and clear of each other" {
  set_time_limit(120s)
  tab = open_blank_tab()
  if each(false, true) { tab.add_touch_screen() }
  tab.visit("/")
  for button in ["Game master", "All three", "Players' copy", "Show only the map", "I. Cellars"] {
    tab.click(css("button", text: button))
    for (width, height) in [(360, 740), (800, 1100), (1280, 800), (1440, 900), (1920, 700)] {
      tab.resize(width, height)
      paper = tab.bounding_box(css(".paper"))
      buttons = tab.bounding_boxes(css(".paper button"))
      parts = tab.bounding_boxes(css(".paper .map > g"))
      expect buttons.size == 3 and not parts.is_empty()
      expect parts.filter(part => buttons.any(it => it.overlaps(part))) == []
      for box in buttons + parts {
        expect paper.x <= box.x and box.x + box.width <= paper.x + paper.width
        expect paper.y <= box.y and box.y + box.height <= paper.y + paper.height
      }
    }
  }
}

test "the map stays zoomed in as the dials are put away and brought back" {
  set_time_limit(120s)
  tab = open_tab("/")
  expect tab.is_disabled("Zoom out")
  tab.click("Zoom in")
  for button in ["Players' copy", "Show only the map", "Bring back the dials"] {
    tab.click(button)
    expect not tab.is_disabled("Zoom out")
  }
}
