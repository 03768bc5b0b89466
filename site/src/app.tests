import test_tabs { css, open_tab }

test "the page draws three hatched floors" with test_tabs {
  expect open_tab("/").count(css(".map .pen-hatching")) == 3
}
