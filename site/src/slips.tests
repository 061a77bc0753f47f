// Clicks in the window that move a little before they're let go.
import test_tabs { BrowserTab, css }
import ./player { Hand, click_at, press_screen, text_of, three_steps }

with test_tabs

// The ends of its first motifs are 57 pixels apart, from (379, 305).
fn grown_fern() -> BrowserTab {
  tab = player.open_laptop()
  player.grow_shape(tab, "Line")
  tab
}

test "either click of a measurement may slip by 5 pixels" {
  (first_slip, second_slip) = each((0.0, 5.0), (5.0, 0.0))
  tab = grown_fern()
  press_screen(tab, :mouse, [(379.0, 305.0), (379.0 + first_slip, 305.0)])
  press_screen(tab, :mouse, [(436.0, 305.0), (436.0 + second_slip, 305.0)])
  expect text_of(tab, "#reading") == three_steps
}

test "a drag to another point measures from where it began, and two clicks put the ruler away" {
  tab = grown_fern()
  click_at(tab, 379.0, 305.0)
  press_screen(tab, :mouse, [(436.0, 305.0), (441.0, 305.0), (550.0, 305.0)])
  expect text_of(tab, "#reading") == "6 steps east."
  for _ in 0..2 { click_at(tab, 379.0, 305.0) }
  expect text_of(tab, "#reading").starts_with("Click two points")
}

// Puts the ruler away, and then clicks at each of these places along the fern.
fn set_ruler(tab: BrowserTab, clicks: [F64]) {
  if tab.is_visible("Put away") { tab.click("Put away") }
  for x in clicks { click_at(tab, x, 305.0) }
}

test "a press that stays on one point does what a still click does, wherever the ruler is" {
  set_time_limit(240s)
  hand = each(Hand.mouse, :finger)
  tab = grown_fern()

  // A point reaches 16 pixels. A finger slips sideways, since otherwise it would scroll the page.
  slips: List<List<(F64, F64)>> = if hand == :mouse {
    [[(0.0, 0.0), (0.0, -15.0)], [(0.0, 0.0), (-9.0, 9.0), (9.0, 2.0), (0.0, 0.0)]]
  } else {
    [[(0.0, 0.0), (15.0, 0.0)]]
  }

  // The ruler is away, pinned elsewhere, pinned on this very point, and laid.
  rulers: List<List<F64>> = [[], [379.0], [436.0], [379.0, 550.0]]
  for clicks in rulers {
    set_ruler(tab, clicks + [436.0])
    still = text_of(tab, "#reading")
    for slip in slips + [[(-14.0, 0.0), (14.0, 0.0)]] {
      set_ruler(tab, clicks)
      press_screen(tab, hand, slip.map(((dx, dy)) => (436.0 + dx, 305.0 + dy)))
      expect text_of(tab, "#reading") == still
    }
  }
}

test "a press that has left its point is no click, even if it comes back" {
  (hand, reading) = each((Hand.mouse, "Click two points"), (Hand.finger, "Now click its other end"))
  tab = grown_fern()
  click_at(tab, 379.0, 305.0)
  press_screen(tab, hand, [(436.0, 305.0), (493.0, 305.0), (436.0, 305.0)])
  expect text_of(tab, "#reading").starts_with(reading)
}

test "nor is a finger that rests on a point while another comes and goes" {
  tab = grown_fern()
  for finger in [1, 2] {
    tab.finger_down(css("#ruler"), 100.0 * F64(finger), 180.0, finger: finger)
  }

  for finger in each([1, 2], [2, 1]) { tab.finger_up(finger: finger) }
  expect text_of(tab, "#reading").starts_with("Click two points")
}

test "a slip pins nothing in a close-up, and picks no line while following" {
  tab = grown_fern()
  for button in ["Compare", "Follow"] { tab.click(button) }
  press_screen(tab, :mouse, [(436.0, 305.0), (444.0, 305.0)])
  expect text_of(tab, "#finding") == "Click a line to see which strokes grew it."
  for button in ["Measure", "Zoom in"] { tab.click(button) }
  press_screen(tab, :mouse, [(436.0, 305.0), (444.0, 305.0)])
  expect text_of(tab, "#reading").starts_with("Click two points")
}
