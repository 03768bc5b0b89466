import test_tabs { css, open_tab }

with test_tabs

test "the zoom buttons don't cover the ruler on a laptop" {
  tab = open_tab("/")
  for (width, height) in [(1440, 900), (1280, 800)] {
    tab.resize(width, height)
    buttons = tab.bounding_box(css(".zoomable-buttons"))
    expect tab.bounding_boxes(css(".paper .label-ruler")).count(it => it.overlaps(buttons)) == 0
  }
}
