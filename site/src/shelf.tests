import test_tabs { css, open_tab }
import ./player { grow_shape, text_of }

with test_tabs

test "the page opens on a sample, whose arms meet in the middle of the window" {
  tab = open_tab("/")
  glass = tab.bounding_box(css("#crystal"))
  expect tab.color_at(css("#crystal"), glass.width / 2.0, glass.height / 2.0).a > 200
  expect tab.color_at(css("#crystal"), 5.0, 5.0).a == 0
  expect text_of(tab, "#caption") == "6 strokes grew into 750 visible lines."
  expect tab.is_disabled("Grow")
}

test "each new seed goes on the shelf once, and is still there after a reload" {
  tab = open_tab("/")
  for shape in ["Line", "Star", "Ring", "Line"] { grow_shape(tab, shape) }
  tab.reload()
  expect tab.count(css(".shelf button")) == 3
  tab.click("Crystal 1")
  expect text_of(tab, "#caption") == "1 stroke grew into 125 visible lines."
  expect tab.name_of(css(".shelf [aria-pressed=true]")) == "Crystal 1"
}

test "two tabs add to one shelf" {
  (first, second) = (open_tab("/"), open_tab("/"))
  grow_shape(first, "Line")
  grow_shape(second, "Ring")
  grow_shape(first, "Triangle")
  expect first.count(css(".shelf button")) == 4 and second.count(css(".shelf button")) == 4
}

test "a crystal from the shelf is shown with the seed that it came from" {
  tab = open_tab("/")
  player.go_to_chamber(tab, 3)
  for color in ["Rose", "Ice"] {
    player.pick_pen(tab, :seed, color)
    grow_shape(tab, "Line")
  }

  source = css("#source canvas")
  box = tab.bounding_box(source)
  for (crystal, color) in [("Crystal 1", "rose"), ("Crystal 2", "ice")] {
    tab.click(crystal)
    expect player.color_name(tab.color_at(source, box.width / 2.0, box.height / 2.0)) == color
  }
}

test "each tile of the shelf shows its own crystal" {
  tab = open_tab("/")
  grow_shape(tab, "Ring")
  expect player.is_solid_in_middle(tab, "[aria-label='Sample crystal'] > canvas")
  expect not player.is_solid_in_middle(tab, "[aria-label='Crystal 1'] > canvas")
}

test "a seed of all 12 strokes goes on the shelf whole" {
  tab = open_tab("/")
  player.drag_on(tab, :seed, [(2, 0), (0, 2), (-2, 2), (-2, 0), (0, -2), (2, -2), (2, 0)])
  tab.click("Grow")
  tab.reload()
  tab.click("Crystal 1")
  expect text_of(tab, "#caption") == "12 strokes grew into 1,500 visible lines."
}
