import test_tabs { css, open_tab }

test "the page draws a star's crystal, whose arms meet in its middle" with test_tabs {
  tab = open_tab("/")
  expect tab.color_at(css("canvas:first-of-type"), 150.0, 150.0).a > 200
  expect tab.color_at(css("canvas:first-of-type"), 5.0, 5.0).a == 0
}
