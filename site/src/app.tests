import test_tabs { BrowserTab, css, open_tab }
import ./player { bench_label, drag_on, go_to_chamber, grow_shape, is_inside, open_device }

with test_tabs

test "a newcomer is told what to do, until they've done it" {
  tab = open_tab("/")
  expect tab.is_visible(css(".nudge")) and tab.is_visible(css("#preview p"))
  grow_shape(tab, "Line")
  tab.click("Hint")
  expect not tab.is_visible(css(".nudge")) and not tab.is_visible(css("#preview p"))
}

test "the help opens and closes" {
  tab = open_tab("/")
  tab.click("How to play")
  expect tab.is_visible("Once: the pattern")
  expect tab.has_text(css(".help"), "Ctrl+Z undoes and Ctrl+Shift+Z redoes")
  expect tab.has_text(css(".help"), "The Yours lens shows generation 1, 2 or 3")
  expect tab.has_text(css(".help"), "switch from Measure to Follow and click a line")
  expect tab.has_text(css(".help"), "“Take off the shelf” clears away the tile")
  tab.click("Close")
  expect not tab.is_visible("Once: the pattern")
}

test "the page fits a phone and a small laptop" {
  tab = open_tab("/")
  go_to_chamber(tab, 8)
  tab.click("Try the lock")
  for width in [340, 390, 1060] {
    tab.resize(width, 700)
    expect not tab.overflows_horizontally(css("html, .panel"))
  }
}

test "the seed's controls and the window's fit without overlap, in a chamber of three colors" {
  set_time_limit(120s)
  tab = open_device(has_touch: each(false, true))
  go_to_chamber(tab, 9)
  for width in [340, 360, 390, 1060, 1280] {
    tab.resize(width, 800)
    expect not tab.overflows_horizontally(css("html"))
    for (holder, count) in [("#seed", 15), ("#window header", 8)] {
      parts = tab.bounding_boxes(css("{holder} :is(button, canvas, small, h2)"))
      whole = tab.bounding_box(css(holder))
      expect parts.size == count
      for i, part in parts {
        expect is_inside(part, whole) and not parts[..i].any(other => other.overlaps(part))
      }
    }
  }
}

test "no button lies over the crystal, on a phone or a laptop" {
  tab = open_tab("/")
  for width in [360, 1366] {
    tab.resize(width, 800)
    crystal = tab.bounding_box(css("#crystal"))
    expect tab.is_visible("Zoom in")
    expect not tab.bounding_boxes(css("button")).any(button => button.overlaps(crystal))
  }
}

test "clicking at random never breaks the page" {
  set_time_limit(120s)
  open_tab("/").run_random_steps(80)
}

test "the game can still be played when nothing can be saved" {
  tab = open_tab("/")
  tab.set_storage_full(true)
  grow_shape(tab, "Line")
  player.draw_fern(tab)
  tab.press_in("Try the lock", "enter")
  expect tab.is_visible("Chamber 1 is open")
}

// What is drawn on both pads and kept on the shelf.
fn handiwork(tab: BrowserTab) -> List<Text> {
  [tab.name_of(css(".pad-seed")), bench_label(tab), "{tab.count(css(".shelf button"))} crystals"]
}

test "whatever the player has made is there when they come back" {
  set_time_limit(120s)
  tab = open_tab("/")
  grow_shape(tab, "Line")
  drag_on(tab, :bench, [(0, 0), (2, 0)])
  match each("a drag", "a shape", "clearing") {
    "a drag" => drag_on(tab, :seed, [(0, 0), (0, 2)])
    "a shape" => tab.click("Ring")
    else => tab.click("Clear the seed")
  }

  made = handiwork(tab)
  for number in [2, 1] { go_to_chamber(tab, number) }
  expect handiwork(tab) == made
  tab.reload()
  expect handiwork(tab) == made
}

test "a seed that is being drawn isn't replaced by another tab's" {
  set_time_limit(120s)
  (first, second) = (open_tab("/"), open_tab("/"))
  drag_on(first, :seed, [(0, 0), (0, 2)])
  second.click("Ring")
  expect first.name_of(css(".pad-seed")) == "The seed, with 2 strokes"
}
