import test_tabs { BrowserTab, css, open_tab, wait }
import ./canvases { bright_lines, is_solid_in_middle }
import ./chambers
import ./crystals
import ./player { draw_fern, go_to_chamber, grow_shape, open_laptop, text_of }
import ./shapes

with test_tabs

// How opaque the snow is at some places along a row.
fn snow_along_row(tab: BrowserTab) -> List<Int> {
  gap = tab.bounding_box(css("#snow")).width / 40.0
  List.filled_by(40, i => tab.color_at(css("#snow"), F64(i) * gap, 200.0).a)
}

test "only the right recipe opens the chamber, and its blizzard has every seed" {
  tab = open_tab("/")
  tab.set_frame_rate(4)
  for shape in ["Line", "Ring", "Triangle"] { grow_shape(tab, shape) }
  tab.click("Hint")
  tab.click("Try the lock")
  expect not tab.is_visible("Chamber 1 is open") and not tab.is_visible("Blizzard")

  draw_fern(tab)
  tab.click("Try the lock")
  expect tab.is_visible("Chamber 1 is open")
  expect text_of(tab, "#score") == "3 seeds grown · 2 tries at the lock · 1 hint"
  expect tab.name_of(css("#snow")) == "A blizzard grown from 4 seeds"
  wait(5s)
  earlier = snow_along_row(tab)
  wait(1s)
  expect earlier.any(opacity => opacity > 0) and snow_along_row(tab) != earlier
}

test "an open chamber leads to the next, and stays open" {
  tab = open_tab("/")
  draw_fern(tab)
  tab.click("Try the lock")
  tab.click("Next chamber")
  expect text_of(tab, "hgroup h2") == "Chamber 2 · Frozen Coast" and not tab.is_visible("Blizzard")

  tab.reload()
  tab.click("Chambers")
  expect tab.texts(css(".door"))[..2] == ["1 · First Frost Open", "2 · Frozen Coast Sealed"]
  tab.click(css(".door", showing: "First Frost"))
  tab.click("Clear the pattern")
  tab.click("Blizzard")
  expect tab.is_visible("Chamber 1 is open")
}

test "once a chamber is open, a new seed counts in its score, but a hint or a try doesn't" {
  set_time_limit(120s)
  tab = open_laptop()
  tab.set_frame_rate(2)
  for _ in 0..5 { tab.click("Hint") }
  tab.click("Try the lock")
  expect text_of(tab, "#score") == "0 seeds grown · 1 try at the lock · 5 hints"
  for button in ["Stay here", "Clear the pattern", "Hint", "Hint", "Try the lock"] {
    tab.click(button)
  }

  expect tab.is_visible("The ice seed grows differently.")
  grow_shape(tab, "Ring")
  tab.click("Blizzard")
  expect text_of(tab, "#score") == "1 seed grown · 1 try at the lock · 5 hints"
  expect tab.name_of(css("#snow")) == "A blizzard grown from 2 seeds"
}

test "the last chamber has no next, and its snow holds still for someone who asks" {
  tab = open_tab("/")
  tab.set_frame_rate(4)
  tab.set_reduced_motion(true)
  go_to_chamber(tab, 999)
  while not tab.is_visible("You don’t need a hint. Try the lock!") { tab.click("Hint") }
  tab.click("Try the lock")
  expect tab.is_visible("Chamber 999 is open") and not tab.is_visible("Next chamber")
  wait(1s)
  earlier = snow_along_row(tab)
  wait(1s)
  expect earlier.any(opacity => opacity > 0) and snow_along_row(tab) == earlier
}

test "the seeds take turns to grow in the open" {
  tab = open_tab("/")
  tab.set_frame_rate(2)
  for shape in ["Ring", "Triangle"] { grow_shape(tab, shape) }
  draw_fern(tab)
  tab.click("Try the lock")
  for turn in [1, 2, 3, 1] {
    expect tab.name_of(css(".replay")) == "Seed {turn} of 3, growing"
    expect is_solid_in_middle(tab, ".replay canvas") == (turn == 1)
    wait(9s)
  }
}

test "a still replay shows the chamber's finished sample, whatever is now on the workbench" {
  set_time_limit(120s)
  tab = open_tab("/")
  tab.set_frame_rate(2)
  tab.set_reduced_motion(true)
  tab.resize(1280, 800, pixel_ratio: 2.0)
  go_to_chamber(tab, 3)
  for _ in 0..9 { tab.click("Hint") }
  for button in ["Try the lock", "Stay here", "Clear the pattern", "Blizzard"] { tab.click(button) }

  sample = crystals.finished(chambers.generate(3).secret, shapes.sample)
  expect bright_lines(tab, ".replay canvas", sample) == sample
}

// Opens the first chamber in a browser of its own, having tried one shape.
fn still_blizzard(shape: Str) -> BrowserTab {
  tab = open_tab("/", browser: shape)
  tab.set_frame_rate(4)
  tab.set_reduced_motion(true)
  grow_shape(tab, shape)
  draw_fern(tab)
  tab.click("Try the lock")
  wait(1s)
  tab
}

test "the flakes come from the seeds that were tried, whatever is now on the workbench" {
  set_time_limit(120s)
  (ring, triangle) = (still_blizzard("Ring"), still_blizzard("Triangle"))
  first_snow = snow_along_row(ring)
  expect snow_along_row(triangle) != first_snow

  for button in ["Stay here", "Clear the pattern", "Blizzard"] { ring.click(button) }
  wait(1s)
  expect snow_along_row(ring) == first_snow
}
