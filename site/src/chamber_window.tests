import test_tabs { css, open_tab }
import ./player { canvas_of, color_of_fern, grow_shape, pin_on_fern, pixel_on, text_of }

with test_tabs

test "the window draws the branches of all three generations where they belong" {
  tab = open_tab("/")
  grow_shape(tab, "Line")
  for (q, r) in [(18.0, 8.5), (6.0, 2.5), (2.0, 0.5)] { expect color_of_fern(tab, q, r) == "ice" }
  for (q, r) in [(9.0, 4.5), (3.0, 2.5), (1.0, 0.5)] {
    expect color_of_fern(tab, q, r) == "nothing"
  }
}

test "zooming doubles the crystal about its middle, until another is grown" {
  tab = open_tab("/")
  grow_shape(tab, "Line")
  expect color_of_fern(tab, 22.5, 7.0) == "nothing"
  tab.click("Zoom in")
  expect color_of_fern(tab, 22.5, 7.0) == "ice"
  tab.click("Grow")
  expect color_of_fern(tab, 22.5, 7.0) == "nothing"
}

test "a branch that is measured is laid along the workbench's line, until the ruler is put away" {
  tab = open_tab("/")
  grow_shape(tab, "Line")
  pin_on_fern(tab, 18.6, 0.0)
  expect text_of(tab, "#reading") == "Now click its other end."
  pin_on_fern(tab, 18.0, 8.4)
  expect text_of(tab, "#reading") == "9 steps northeast, the length of a first-generation line."

  // This twig of the branch is inside one of the pad's triangles, where nothing else is drawn.
  (x, y) = pixel_on(tab, :bench, 2.17, 0.667)
  expect tab.color_at(canvas_of(:bench), x, y).a > 60
  tab.click("Put away")
  expect tab.color_at(canvas_of(:bench), x, y).a == 0
}

test "a drag measures while the whole crystal is showing" {
  tab = open_tab("/")
  grow_shape(tab, "Line")
  (left, y) = player.pixel_of_fern(tab, 0.0, 0.0)
  tab.point_at(css("#ruler"), left, y)
  tab.pointer_down()
  for q in [9.0, 27.0] {
    tab.point_at(css("#ruler"), player.pixel_of_fern(tab, q, 0.0).0, y)
  }

  tab.pointer_up()
  expect text_of(tab, "#reading") == "27 steps east, the length of a seed’s stroke."
}

test "a drag pans without pinning the ruler, which still measures true when zoomed" {
  tab = open_tab("/")
  grow_shape(tab, "Line")
  tab.click("Zoom in")
  (x, y) = player.pixel_of_fern(tab, 13.5, 0.0)
  tab.point_at(css("#ruler"), x, y)
  tab.pointer_down()
  tab.point_at(css("#ruler"), player.pixel_of_fern(tab, 16.5, 0.0).0, y)
  tab.pointer_up()
  expect text_of(tab, "#reading").starts_with("Click two points")
  pin_on_fern(tab, 13.5, 0.0)
  pin_on_fern(tab, 7.5, 0.0)
  expect text_of(tab, "#reading") == "3 steps west, the length of the smallest motif."
}

test "the ruler works by keys, and is put away by a new crystal" {
  tab = open_tab("/")
  tab.press_in("The chamber’s window", "enter")
  for key in ["+", "+", "right", "enter"] { tab.press(key) }
  expect text_of(tab, "#reading").contains("steps east")
  grow_shape(tab, "Line")
  expect text_of(tab, "#reading").starts_with("Click two points")
}

test "the motif lens lights up the copies of the player's pattern" {
  tab = open_tab("/")
  grow_shape(tab, "Line")
  tab.click("Motifs")
  expect text_of(tab, "#caption") == "Sketch the ice pattern, and its copies will light up here."
  player.drag_on(tab, :bench, [(0, 0), (3, 0)])
  expect text_of(tab, "#caption") == "Copies of your ice pattern make up 75 of 125 lines."
  expect color_of_fern(tab, 18.0, 3.5) == "ice" and color_of_fern(tab, 2.0, 0.7) == "nothing"
}

test "a failed try leads to a comparison, which follows the sketch until it's right" {
  tab = open_tab("/")
  player.drag_on(tab, :bench, [(0, 0), (4, 0)])
  tab.click("Try the lock")
  tab.click("Show where the ice seed differs")

  // This recipe grows a straight line of 27 + 9 + 3 + 1 steps, and the first 27 are right.
  expect text_of(tab, "#caption")
    == "Yours has 98 missing (bright), 0 miscolored (beads) and 13 extra (dashed)."
  expect color_of_fern(tab, 18.0, 3.5) == "ice" and color_of_fern(tab, 0.5, 0.0) == "nothing"
  tab.click("Clear the pattern")
  player.draw_fern(tab)
  expect text_of(tab, "#caption") == "Your recipe grows exactly this crystal."
}
