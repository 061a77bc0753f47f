import test_tabs { css, open_tab }
import ./player { bench_label, drag_on, go_to_chamber, grow_shape, pick_pen, text_of }

with test_tabs

test "each chamber keeps its own work, and nothing is carried into the next" {
  tab = open_tab("/")
  go_to_chamber(tab, 7)
  tab.click("Gold")
  drag_on(tab, :bench, [(0, 0), (2, 0)])
  pick_pen(tab, :seed, "Gold")
  grow_shape(tab, "Line")

  tab.click("Chambers")
  tab.click(css(".door", showing: "First Frost"))
  expect bench_label(tab) == "The ice pattern, with 0 strokes"
  expect tab.is_disabled("Undo") and tab.is_disabled("Grow")
  expect text_of(tab, "#caption") == "6 strokes grew into 750 visible lines."
  expect tab.count(css(".shelf button")) == 1

  go_to_chamber(tab, 7)
  tab.reload()
  tab.click("Gold")
  expect bench_label(tab) == "The gold pattern, with 2 strokes"
  expect tab.count(css(".shelf button")) == 2
}

test "a verdict and a lens stay behind in their chamber" {
  tab = open_tab("/")
  tab.click("Try the lock")
  tab.click("Compare")
  expect tab.count(css("#verdict p")) == 1
  go_to_chamber(tab, 2)
  expect tab.count(css("#verdict p")) == 0
  expect text_of(tab, ".lenses [aria-pressed=true]") == "Crystal"
}

test "only a real chamber can be entered, and a deep one is listed once it's been worked on" {
  tab = open_tab("/")
  go_to_chamber(tab, 999)
  grow_shape(tab, "Line")
  tab.click("Chambers")
  expect tab.texts(css(".door"))[8..]
    == ["9 · Whiteout Sealed", "10 · Deep Winter Sealed", "999 · Deep Winter Sealed"]
  for typed in ["0", "1000", "snow"] {
    tab.type(css("#chamber-number"), typed)
    expect tab.is_disabled("Go")
  }
}

test "two tabs in different chambers each write in their own notebook" {
  (first, second) = (open_tab("/"), open_tab("/"))
  go_to_chamber(second, 2)
  grow_shape(first, "Line")
  second.click("Hint")
  grow_shape(first, "Ring")
  expect first.count(css(".shelf button")) == 3 and second.count(css(".shelf button")) == 1
  expect bench_label(first) == "The ice pattern, with 0 strokes"
  expect bench_label(second) == "The ice pattern, with 1 stroke"
}

test "choosing the chamber that you're already in disturbs nothing" {
  tab = open_tab("/")
  grow_shape(tab, "Line")
  tab.click("Hint")
  go_to_chamber(tab, 1)
  expect text_of(tab, "#caption") == "1 stroke grew into 125 visible lines."
  expect tab.is_enabled("Undo")
}
