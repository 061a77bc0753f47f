// Where things are on the screen, from a phone to a laptop.
import test_tabs { BoundingBox, BrowserTab, css, open_tab }
import ./player { drag_on, go_to_chamber, grow_shape, is_inside, open_device, press_along, text_of }

with test_tabs

test "the page fits a phone and a small laptop" {
  tab = open_tab("/")
  go_to_chamber(tab, 8)
  tab.click("Try the lock")
  for width in [340, 390, 1060] {
    tab.resize(width, 700)
    expect not tab.overflows_horizontally(css("html, .panel"))
  }
}

test "the seed's controls and the window's fit without overlap, in a chamber of three colors" {
  set_time_limit(120s)
  tab = open_device(has_touch: each(false, true))
  go_to_chamber(tab, 9)
  for width in [340, 360, 390, 1060, 1280] {
    tab.resize(width, 800)
    expect not tab.overflows_horizontally(css("html"))
    for (holder, count) in [("#seed", 15), ("#window header", 8)] {
      parts = tab.bounding_boxes(css("{holder} :is(button, canvas, small, h2)"))
      whole = tab.bounding_box(css(holder))
      expect parts.size == count
      for i, part in parts {
        expect is_inside(part, whole) and not parts[..i].any(other => other.overlaps(part))
      }
    }
  }
}

test "no button lies over the crystal, on a phone or a laptop" {
  tab = open_tab("/")
  for width in [360, 1366] {
    tab.resize(width, 800)
    crystal = tab.bounding_box(css("#crystal"))
    expect tab.is_visible("Zoom in")
    expect not tab.bounding_boxes(css("button")).any(button => button.overlaps(crystal))
  }
}

test "the shelf button's label fits it, and a press never moves the crystal" {
  set_time_limit(120s)
  tab = open_device(has_touch: each(false, true))
  grow_shape(tab, "Line")
  for width in [340, 360, 1060, 1200, 1366] {
    tab.resize(width, 650)
    tab.click("Take off the shelf")
    crystal = tab.bounding_box(css("#crystal"))
    tab.click("Put back")
    expect tab.bounding_box(css("#crystal")) == crystal
    expect not tab.overflows_horizontally(css("html, #window header, #shelf-button"))
  }
}

// This fills the window's foot: a long caption, a measurement, and lines that share an edge.
fn failed_at_whiteout(width: Int, height: Int, has_touch: Bool) -> BrowserTab {
  tab = open_device(has_touch: has_touch)
  tab.resize(width, height)
  go_to_chamber(tab, 9)
  for color in ["Ice", "Rose", "Gold"] {
    tab.click(color)
    player.pick_pen(tab, :bench, color)
    drag_on(tab, :bench, [(-1, 0), (4, 0), (3, 1)])
  }

  tab.click("Try the lock")
  expect tab.count(css("#verdict p")) == 3
  tab.press_in("The chamber’s window", "enter")
  for key in ["+", "right", "enter", "0"] { tab.press(key) }
  expect tab.is_visible("Put away")
  tab
}

fn follow_middle(tab: BrowserTab) {
  box = tab.bounding_box(css("#ruler"))
  press_along(tab, :finger, css("#ruler"), [(box.width / 2.0, box.height / 2.0)])
  tab.click(css("#ancestry button:first-child"))
  expect tab.is_visible("Next") and text_of(tab, "#finding").starts_with("This stroke leads to")
}

// These are the window's controls, its words and the crystal.
fn expect_no_overlap(tab: BrowserTab) {
  expect not tab.overflows_horizontally(css("html"))
  whole = tab.bounding_box(css("#window"))
  parts =
    tab.bounding_boxes(css("#window :is(button:not(.link), small, p, #turn, #source, #crystal)"))
  expect parts.size >= 20
  for i, part in parts {
    expect is_inside(part, whole) and not parts[..i].any(other => other.overlaps(part))
  }
}

test "at 1366 by 650, the window, the ancestry and the lock are all on the screen" {
  set_time_limit(120s)
  tab = failed_at_whiteout(1366, 650, each(false, true))
  crystal = tab.bounding_box(css("#crystal"))
  expect crystal.height > 340.0
  for lens in ["Compare", "Yours"] {
    for button in [lens, "Follow"] { tab.click(button) }
    follow_middle(tab)
    expect_no_overlap(tab)
    for part in ["h1", "#window", "#ancestry", "#bench"] {
      expect is_inside(tab.bounding_box(css(part)), BoundingBox {
        x: 0.0,
        y: 0.0,
        width: 1366.0,
        height: 650.0,
      })
    }

    // Neither the lens nor the pick has moved the crystal.
    expect tab.bounding_box(css("#crystal")) == crystal
  }
}

test "on a phone or a narrow laptop, a tap follows a line and nothing overlaps" {
  set_time_limit(120s)
  width = each(360, 1060)
  tab = failed_at_whiteout(width, 800, width == 360)
  for lens in ["Compare", "Yours"] {
    for button in [lens, "Follow"] { tab.click(button) }
    height = tab.bounding_box(css("#crystal")).height
    follow_middle(tab)
    expect_no_overlap(tab)
    expect tab.bounding_box(css("#crystal")).height == height
  }
}
