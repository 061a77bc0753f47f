import test_tabs { BrowserTab, css, open_tab }
import ./canvases { color_name, is_solid_in_middle }
import ./player { grow_shape, text_of }

with test_tabs

test "each new seed goes on the shelf once, and is still there after a reload" {
  tab = open_tab("/")
  for shape in ["Line", "Star", "Ring", "Line"] { grow_shape(tab, shape) }
  tab.reload()
  expect tab.count(css(".shelf button")) == 3
  tab.click("Crystal 1")
  expect text_of(tab, "#caption") == "1 stroke grew into 125 visible lines."
  expect tab.name_of(css(".shelf [aria-pressed=true]")) == "Crystal 1"
}

test "two tabs add to one shelf" {
  (first, second) = (open_tab("/"), open_tab("/"))
  grow_shape(first, "Line")
  grow_shape(second, "Ring")
  grow_shape(first, "Triangle")
  expect first.count(css(".shelf button")) == 4 and second.count(css(".shelf button")) == 4
}

test "a crystal from the shelf is shown with the seed that it came from" {
  tab = open_tab("/")
  player.go_to_chamber(tab, 3)
  for color in ["Rose", "Ice"] {
    player.pick_pen(tab, :seed, color)
    grow_shape(tab, "Line")
  }

  source = css("#source canvas")
  box = tab.bounding_box(source)
  for (crystal, color) in [("Crystal 1", "rose"), ("Crystal 2", "ice")] {
    tab.click(crystal)
    expect color_name(tab.color_at(source, box.width / 2.0, box.height / 2.0)) == color
  }
}

test "each tile of the shelf shows its own crystal" {
  tab = open_tab("/")
  grow_shape(tab, "Ring")
  expect is_solid_in_middle(tab, "[aria-label='Sample crystal'] > canvas")
  expect not is_solid_in_middle(tab, "[aria-label='Crystal 1'] > canvas")
}

test "a seed of all 12 strokes goes on the shelf whole" {
  tab = open_tab("/")
  player.drag_on(tab, :seed, [(2, 0), (0, 2), (-2, 2), (-2, 0), (0, -2), (2, -2), (2, 0)])
  tab.click("Grow")
  tab.reload()
  tab.click("Crystal 1")
  expect text_of(tab, "#caption") == "12 strokes grew into 1,500 visible lines."
}

fn is_in_sight(tab: BrowserTab, tile: Str) -> Bool {
  player.is_inside(tab.bounding_box(tile), tab.bounding_box(css(".shelf")))
}

test "a full shelf scrolls to a crystal that's grown or put back, and the page holds still" {
  set_time_limit(240s)
  tab = open_tab("/")
  (width, height) = each((1366, 650), (360, 800))
  tab.resize(width, height)
  player.go_to_chamber(tab, 9)
  for color in ["Ice", "Rose", "Gold"] {
    player.pick_pen(tab, :seed, color)
    for shape in ["Line", "Triangle", "Ring", "Star"] { grow_shape(tab, shape) }
  }

  expect tab.count(css(".shelf button")) == 12
  expect is_in_sight(tab, "Crystal 11") and not is_in_sight(tab, "Crystal 1")
  for button in ["Crystal 1", "Take off the shelf"] { tab.click(button) }
  expect not is_in_sight(tab, "Crystal 10")

  // On a phone, this leaves the shelf above the top of the screen.
  tab.scroll_by(css("html"), 0.0, tab.bounding_box(css("#window")).y)
  heading = tab.bounding_box(css("h1"))
  expect (tab.bounding_box(css(".shelf")).y < 0.0) == (width == 360)
  tab.press("enter")
  expect tab.name_of(css(".shelf [aria-pressed=true]")) == "Crystal 11"
  expect is_in_sight(tab, "Crystal 11") and tab.bounding_box(css("h1")) == heading

  button = tab.bounding_box("Take off the shelf")
  expect player.is_inside(button, tab.bounding_box(css("#window")))
  parts = tab.bounding_boxes(css("#window :is(button, canvas, small, p):not(#tidy)"))
  expect not parts.any(part => part.overlaps(button))

  // It scrolls back for a seed that's there already, but only if its tile is out of sight.
  player.pick_pen(tab, :seed, "Ice")
  grow_shape(tab, "Triangle")
  expect is_in_sight(tab, "Crystal 1")
  gap = tab.bounding_box("Crystal 1").x - tab.bounding_box(css(".shelf")).x
  grow_shape(tab, "Ring")
  expect is_in_sight(tab, "Crystal 1") and is_in_sight(tab, "Crystal 2")
  expect tab.bounding_box("Crystal 1").x - tab.bounding_box(css(".shelf")).x == gap

  // Another tab's crystal doesn't scroll this one's shelf.
  other = open_tab("/")
  player.drag_on(other, :seed, [(2, 0), (0, 2)])
  other.click("Grow")
  expect is_in_sight(tab, "Crystal 1") and not is_in_sight(tab, "Crystal 12")
}
