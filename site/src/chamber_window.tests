import test_tabs { open_tab }
import ./player { color_of_fern, grow_shape }

with test_tabs

test "the window draws the branches of all three generations where they belong" {
  tab = open_tab("/")
  grow_shape(tab, "Line")
  for (q, r) in [(18.0, 8.5), (6.0, 2.5), (2.0, 0.5)] { expect color_of_fern(tab, q, r) == "ice" }
  for (q, r) in [(9.0, 4.5), (3.0, 2.5), (1.0, 0.5)] {
    expect color_of_fern(tab, q, r) == "nothing"
  }
}

test "zooming doubles the crystal about its middle, until another is grown" {
  tab = open_tab("/")
  grow_shape(tab, "Line")
  expect color_of_fern(tab, 22.5, 7.0) == "nothing"
  tab.click("Zoom in")
  expect color_of_fern(tab, 22.5, 7.0) == "ice"
  tab.click("Grow")
  expect color_of_fern(tab, 22.5, 7.0) == "nothing"
}
