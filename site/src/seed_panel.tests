import test_tabs { css, open_tab }
import ./canvases { color_name, color_on }
import ./geometry { canvas_of, pixel_on }
import ./player { drag_on, grow_shape, open_laptop, point_on, saved_notebook, seed_label, text_of }
import ./shapes { Shape }
import ./strokes { Stroke }

with test_tabs

test "a seed that is drawn by hand shows on the pad, and grows" {
  tab = open_tab("/")
  drag_on(tab, :seed, [(0, 0), (0, 2)])
  expect text_of(tab, "#seed small") == "2 of 12 strokes"
  expect color_name(color_on(tab, :seed, 0.0, 1.3)) == "ice"
    and color_name(color_on(tab, :seed, 0.0, -1.3)) == "nothing"
  tab.click("Grow")
  expect text_of(tab, "#caption") == "2 strokes grew into 250 visible lines."
}

test "a stroke is removed by a right click, the eraser or clearing" {
  tab = open_tab("/")
  tab.click("Star")
  point_on(tab, :seed, 0.5, 0.0)
  tab.right_click(canvas_of(:seed))
  tab.click(css("#seed [aria-label=Eraser]"))
  drag_on(tab, :seed, [(0, -1), (0, 1)])
  expect text_of(tab, "#seed small") == "3 of 12 strokes"
  tab.click("Clear the seed")
  expect tab.is_disabled("Grow")
}

test "a thirteenth stroke is refused, and the player is told why" {
  tab = open_tab("/")
  drag_on(tab, :seed, [(2, 0), (0, 2), (-2, 2), (-2, 0), (0, -2), (2, -2), (2, 0), (0, 0)])
  expect text_of(tab, "#seed small") == "12 of 12 strokes"
  expect tab.is_visible("There’s only room for 12 strokes.")
}

test "a second finger is ignored, and a touch that is interrupted draws nothing" {
  tab = open_tab("/")
  pad = canvas_of(:seed)
  (left, y) = pixel_on(tab, :seed, -2.0, 0.0)
  (middle, _) = pixel_on(tab, :seed, 0.0, 0.0)
  (right, _) = pixel_on(tab, :seed, 1.0, 0.0)
  tab.finger_down(pad, left, y)
  tab.finger_move(pad, middle, y)
  tab.cancel_touch()
  expect color_name(color_on(tab, :seed, -0.7, 0.0)) == "nothing"

  tab.finger_down(pad, middle, y)
  tab.finger_down(pad, left, y, finger: 2)
  tab.finger_move(pad, left, y + 40.0, finger: 2)
  tab.finger_up(finger: 2)
  tab.finger_move(pad, right, y)
  tab.finger_up()
  expect text_of(tab, "#seed small") == "1 of 12 strokes"
}

test "each pen draws in its own color" {
  tab = open_tab("/")
  player.go_to_chamber(tab, 7)
  for r, pen in ["Ice", "Rose", "Gold"] {
    player.pick_pen(tab, :seed, pen)
    drag_on(tab, :seed, [(-1, r), (0, r)])
  }

  expect [0.0, 1.0, 2.0].map(r => color_name(color_on(tab, :seed, -0.75, r)))
    == ["ice", "rose", "gold"]
}

test "a ready-made seed takes the pen's color, and is ice while the eraser is chosen" {
  set_time_limit(120s)
  tab = open_laptop()
  player.go_to_chamber(tab, 7)
  player.pick_pen(tab, :seed, "Gold")
  grow_shape(tab, "Ring")
  expect text_of(tab, "#caption") == "6 strokes grew into 1,428 visible lines."
  tab.click(css("#seed [aria-label=Eraser]"))
  grow_shape(tab, "Ring")
  expect text_of(tab, "#caption") == "6 strokes grew into 882 visible lines."
  expect saved_notebook(tab, 7).seeds == [Shape.ring.seed(:gold), Shape.ring.seed(:ice)]
  expect tab.count(css(".shelf button")) == 3
}

test "a seed that hasn't been grown yet outlasts a reload" {
  tab = open_tab("/")
  drag_on(tab, :seed, [(0, 0), (0, 2)])
  tab.reload()
  expect text_of(tab, "#seed small") == "2 of 12 strokes"
  expect color_name(color_on(tab, :seed, 0.0, 1.3)) == "ice"
}

test "each change to the seed is one step, and what Undo and Redo leave is saved" {
  tab = open_tab("/")
  drag_on(tab, :seed, [(-2, 0), (2, 0)])
  drawn = saved_notebook(tab, 1).seed_sketch
  for button in ["Ring", "Ring", "Clear the seed"] { tab.click(button) }
  for (count, seed) in [(6, Shape.ring.seed(:ice)), (4, drawn), (0, [])] {
    tab.click("Undo the seed")
    expect seed_label(tab) == "The seed, with {count} strokes"
    expect saved_notebook(tab, 1).seed_sketch == seed
  }

  expect tab.is_disabled("Undo the seed")
  tab.click("Redo the seed")
  expect seed_label(tab) == "The seed, with 4 strokes"
  tab.reload()
  expect seed_label(tab) == "The seed, with 4 strokes"
    and color_name(color_on(tab, :seed, 1.3, 0.0)) == "ice"
  expect tab.is_disabled("Undo the seed") and tab.is_disabled("Redo the seed")
}

test "the same strokes in another order are no step, but another color is, and ends Redo" {
  tab = open_tab("/")
  player.go_to_chamber(tab, 3)
  drag_on(tab, :seed, [(1, 0), (0, 0), (0, 1), (1, 0)])
  for button in ["Ring", "Undo the seed", "Triangle"] { tab.click(button) }
  drag_on(tab, :seed, [(0, 0), (0, 1)])
  expect tab.is_enabled("Redo the seed")

  player.pick_pen(tab, :seed, "Rose")
  tab.click("Triangle")
  expect tab.is_disabled("Redo the seed")
  tab.click("Undo the seed")
  expect color_name(color_on(tab, :seed, 0.0, 0.2)) == "ice"
  tab.click("Undo the seed")
  expect seed_label(tab) == "The seed, with 0 strokes"
}

test "the seed's steps outlast another tab's work, but stay behind in their chamber" {
  set_time_limit(120s)
  (first, second) = (open_tab("/"), open_tab("/"))
  for button in ["Line", "Triangle", "Ring", "Undo the seed"] { first.click(button) }
  for button in ["Star", "Grow", "Hint"] { second.click(button) }
  expect first.is_enabled("Redo the seed")
  first.click("Undo the seed")
  expect seed_label(first) == "The seed, with 1 stroke"
  expect seed_label(second) == "The seed, with 6 strokes"
  expect saved_notebook(first, 1).seeds == [Shape.star.seed(:ice)]

  for (number, strokes) in [(2, "0 strokes"), (1, "1 stroke")] {
    player.go_to_chamber(first, number)
    expect seed_label(first) == "The seed, with {strokes}"
    expect first.is_disabled("Undo the seed") and first.is_disabled("Redo the seed")
  }
}

test "Edit this seed puts the window's seed on the pad as one step, and changes nothing else" {
  set_time_limit(120s)
  tab = open_tab("/")
  player.go_to_chamber(tab, 9)
  for (pen, points) in [("Rose", [(0, 0), (1, 0)]), ("Gold", [(0, 1), (-1, 1)])] {
    player.pick_pen(tab, :seed, pen)
    drag_on(tab, :seed, points)
  }

  for button in ["Grow", "Ring", "Grow", "Crystal 1", "Zoom in"] { tab.click(button) }
  tab.press_in("The chamber’s window", "enter")
  for key in ["right", "enter"] { tab.press(key) }
  window_text = text_of(tab, "figcaption")
  expect window_text.contains("steps")

  for _ in 0..2 { tab.click("Edit this seed") }
  expect saved_notebook(tab, 9).seed_sketch
    == [Stroke(0, 0, :east, :rose), Stroke(0, 1, :west, :gold)]
  expect color_name(color_on(tab, :seed, 0.2, 0.0)) == "rose"
    and color_name(color_on(tab, :seed, -0.2, 1.0)) == "gold"
  expect text_of(tab, "figcaption") == window_text and tab.is_visible(css(".glass.zoomed"))
  expect tab.count(css(".shelf button")) == 3

  tab.click("Undo the seed")
  expect saved_notebook(tab, 9).seed_sketch == Shape.ring.seed(:gold)
  for _ in 0..3 { tab.click("Undo the seed") }
  expect seed_label(tab) == "The seed, with 0 strokes" and tab.count(css(".shelf button")) == 3
}

test "Edit this seed brings the pad into view on a phone, even if it has that seed already" {
  tab = open_tab("/")
  tab.resize(360, 500)
  for _ in 0..2 {
    tab.focus("Try the lock")
    tab.focus("Edit this seed")
    expect tab.bounding_box(canvas_of(:seed)).y < 0.0
    tab.press("enter")
    box = tab.bounding_box(canvas_of(:seed))
    expect 0.0 <= box.y <= 500.0 - box.height
  }

  // The sample is now on the pad, but it hasn't been grown.
  expect seed_label(tab) == "The seed, with 6 strokes" and saved_notebook(tab, 1).seeds.is_empty()
}

test "a seed that is being drawn isn't replaced by another tab's" {
  set_time_limit(120s)
  (first, second) = (open_tab("/"), open_tab("/"))
  drag_on(first, :seed, [(0, 0), (0, 2)])
  second.click("Ring")
  expect first.name_of(css(".pad-seed")) == "The seed, with 2 strokes"
}
