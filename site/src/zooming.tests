// Zooming the window, and coming back to its first size.
import random
import test_tabs { BrowserTab, css, open_tab }
import ./canvases { color_in_window, color_name, dashed_lines }
import ./crystals { finished }
import ./geometry { Bounds, long_fern_bounds }
import ./samples { line_seed }
import ./player { grow_shape, press_screen, text_of, three_steps }
import ./chambers
import ./studies

with test_tabs

test "zooming doubles the crystal about its middle, until another is grown" {
  tab = open_tab("/")
  grow_shape(tab, "Line")
  expect color_name(color_in_window(tab, 22.5, 7.0)) == "nothing"
  tab.click("Zoom in")
  expect color_name(color_in_window(tab, 22.5, 7.0)) == "ice"
  tab.click("Grow")
  expect color_name(color_in_window(tab, 22.5, 7.0)) == "nothing"
}

test "the wheel zooms" {
  tab = open_tab("/")
  expect not tab.is_visible(css(".glass.zoomed"))
  tab.scroll_by(css("#ruler"), 0.0, -200.0)
  expect tab.is_visible(css(".glass.zoomed"))
}

test "a close-up holds still while a comparison outgrows it, until all is shown again" {
  tab = open_tab("/")
  grow_shape(tab, "Line")
  for button in ["Zoom in", "Compare"] { tab.click(button) }
  player.drag_on(tab, :bench, [(0, 0), (4, 0)])
  expect color_name(color_in_window(tab, 22.5, 7.0)) == "ice"
  tab.click("Show all")
  expect color_name(color_in_window(tab, 18.0, 3.5, bounds: long_fern_bounds)) == "ice"
  expect color_name(color_in_window(tab, 22.5, 7.0)) == "nothing"
}

// Grows the first chamber's line, and draws a pattern whose crystal is much larger.
fn outgrown_fern() -> BrowserTab {
  tab = player.open_laptop()
  player.grow_shape(tab, "Line")
  player.drag_on(tab, :bench, [(0, 0), (0, 2), (2, 2), (4, 0)])
  tab
}

fn turn_wheel(tab: BrowserTab, notches: Int, delta: F64) {
  for _ in 0..notches { tab.scroll_by(css("#ruler"), 0.0, delta) }
}

fn can_zoom_out(tab: BrowserTab) -> List<Bool> {
  ["Zoom out", "Show all"].map(button => tab.is_enabled(button))
}

// What the ruler says after a drag along the fern's first motif, or nothing if it isn't laid.
fn reading_of_drag(tab: BrowserTab) -> Text {
  press_screen(tab, :mouse, [(379.0, 305.0), (436.0, 305.0)])
  if not tab.is_visible("Put away") { return "" }
  reading = text_of(tab, "#reading")
  tab.click("Put away")
  reading
}

test "after five notches in and five out, a drag measures and Compare shows every extra line" {
  set_time_limit(120s)
  tab = outgrown_fern()
  turn_wheel(tab, 5, -100.0)
  turn_wheel(tab, 4, 100.0)
  expect can_zoom_out(tab) == [true, true] and reading_of_drag(tab) == ""
  turn_wheel(tab, 1, 100.0)
  expect can_zoom_out(tab) == [false, false] and reading_of_drag(tab) == three_steps

  tab.click("Compare")
  wanted = finished(chambers.generate(1).secret, line_seed)
  grown = finished(player.saved_notebook(tab, 1).draft, line_seed)
  extra = studies.difference(wanted, grown).extra
  expect extra.size == 216
  var both = copy wanted
  for edge, color in grown { both[edge] = color }
  expect dashed_lines(tab, extra, Bounds(both)) == extra
}

// This is all that depends on whether the window is zoomed. A finger scrolls the page if it isn't.
fn behavior(tab: BrowserTab) -> (List<Bool>, Int, Text, List<Int>) {
  reading = reading_of_drag(tab)
  tab.click("Compare")
  row = List.filled_by(6, i => tab.color_at(css("#crystal"), 100.0 * F64(i) + 50.0, 180.0).a)
  tab.click("Crystal")
  (can_zoom_out(tab), tab.count(css(".glass.zoomed")), reading, row)
}

test "as many notches out as in leave the window as if it had never been zoomed" {
  set_time_limit(240s)
  delta = each(100.0, 120.0)
  tab = outgrown_fern()
  unzoomed = behavior(tab)
  for notches in 1..=14 {
    turn_wheel(tab, notches, -delta)
    turn_wheel(tab, notches, delta)
    expect behavior(tab) == unzoomed
  }
}

// A wheel has its delta, and a pinch has how far each finger goes.
type Way = wheel(F64) | pinch(F64) | keys | buttons

fn Way.zoom(self, tab: BrowserTab, is_in: Bool) {
  match self {
    :wheel(delta) => turn_wheel(tab, 1, if is_in { -delta } else { delta })
    :keys => tab.press_in("The chamber’s window", if is_in { "+" } else { "-" })
    :buttons => tab.click(if is_in { "Zoom in" } else { "Zoom out" })
    :pinch(travel) => {
      (from, to) = if is_in { (100.0, 100.0 + travel) } else { (100.0 + travel, 100.0) }
      fingers = [(1, -1.0), (2, 1.0)]
      for (finger, side) in fingers {
        tab.finger_down(css("#ruler"), 300.0 + side * from, 150.0, finger: finger)
      }

      for (finger, side) in fingers {
        tab.finger_move(css("#ruler"), 300.0 + side * to, 150.0, finger: finger)
      }

      for (finger, _) in fingers { tab.finger_up(finger: finger) }
    }
  }
}

test "so does any mix of the wheel, pinches, keys and buttons, undone in any order" {
  set_time_limit(240s)
  tab = outgrown_fern()
  unzoomed = behavior(tab)
  var rng = random.new(1)
  for _ in 0..12 {
    var ways: List<Way> = List.filled_by(2 + rng.below(3), _ => match rng.below(4) {
      0 => :wheel(F64(20 + rng.below(200)))
      1 => :pinch(F64(30 + rng.below(60)))
      2 => :keys
      else => :buttons
    })

    for way in ways { way.zoom(tab, true) }
    tab.press_in("The chamber’s window", "right")
    rng.shuffle(edit ways)
    for way in ways {
      expect can_zoom_out(tab) == [true, true]
      way.zoom(tab, false)
    }

    expect behavior(tab) == unzoomed
  }
}

test "a trackpad's smallest steps add up to a close-up" {
  tab = open_tab("/")
  turn_wheel(tab, 20, -0.2)
  expect can_zoom_out(tab) == [true, true]
}

test "a window that's back at its largest can't be zoomed in" {
  set_time_limit(120s)
  tab = open_tab("/")
  for _ in 0..4 { tab.click("Zoom in") }
  for deltas in [[100.0, 100.0], [1.0, 2.0], [3.0, 5.0]] {
    for delta in deltas { turn_wheel(tab, 1, delta) }
    expect tab.is_enabled("Zoom in")
    for delta in deltas { turn_wheel(tab, 1, -delta) }
    expect tab.is_disabled("Zoom in")
  }
}
