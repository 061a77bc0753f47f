// The ruler and its tracing, on the page.
import test_tabs { BrowserTab, css, open_tab }
import ./canvases { color_on, hue_of }
import ./chambers
import ./crystals { finished }
import ./geometry { Bounds, pixel_in_window }
import ./player {
  Hand, click_at, click_in_window, grow_line, grow_shape, press_along, press_screen, text_of,
  three_steps,
}
import ./shapes

with test_tabs

test "a branch that is measured is laid along the workbench's line, until the ruler is put away" {
  tab = open_tab("/")
  grow_shape(tab, "Line")
  click_in_window(tab, 18.6, 0.0)
  expect text_of(tab, "#reading") == "Now click its other end."
  click_in_window(tab, 18.0, 8.4)
  expect text_of(tab, "#reading") == "9 steps northeast, the length of a first-generation line."

  // This twig of the branch is inside one of the pad's triangles, where nothing else is drawn.
  (q, r) = (2.17, 0.667)
  expect color_on(tab, :bench, q, r).a > 60
  tab.click("Put away")
  expect color_on(tab, :bench, q, r).a == 0
}

test "a smallest motif is traced on the workbench in all of its true colors" {
  tab = open_tab("/")
  crystal = grow_line(tab, 8, :ice)
  secret = chambers.generate(8).secret
  motif = secret.next_generation(secret.ice).first_where(line => {
    line.color == :ice and secret.replacement(line).all(it => crystal.get(it.edge()) == it.color)
  }) else panic("every ice motif is partly covered")

  for end in [motif.start, motif.end()] {
    click_in_window(tab, F64(3 * end.q), F64(3 * end.r), bounds: Bounds(crystal))
  }

  for part in secret.ice {
    middle = part.start.plus(part.end())
    pixel = color_on(tab, :bench, F64(middle.q) / 2.0, F64(middle.r) / 2.0)
    expect pixel.a > 100 and hue_of(pixel) == part.color
  }
}

test "a right-click leaves a measurement and its tracing, and leaves a ruler that's away" {
  tab = open_tab("/")
  grow_shape(tab, "Line")
  for q in [0.0, 3.0] { click_in_window(tab, q, 0.0) }
  tab.right_click(css("#ruler"))
  expect text_of(tab, "#reading") == three_steps
  expect color_on(tab, :bench, 2.0, 0.5).b > 150

  tab.click("Put away")
  expect color_on(tab, :bench, 2.0, 0.5).b < 100
  tab.right_click(css("#ruler"))
  expect text_of(tab, "#reading").starts_with("Click two points")
}

test "a finger pins the ruler, but a press that opens the browser's menu doesn't" {
  tab = open_tab("/")
  grow_shape(tab, "Line")
  for q in [0.0, 3.0] {
    press_along(tab, :finger, css("#ruler"), [pixel_in_window(tab, q, 0.0)])
  }

  for distance in [0.0, 50.0] {
    tab.point_at(css("#ruler"), 100.0, 100.0)
    tab.pointer_down()
    tab.fire_event(css("#ruler"), "contextmenu")
    tab.point_at(css("#ruler"), 100.0 + distance, 100.0)
    tab.pointer_up()
    expect text_of(tab, "#reading") == three_steps
  }

  click_in_window(tab, 9.0, 0.0)
  expect text_of(tab, "#reading") == "Now click its other end."
}

test "a drag measures while the whole crystal is showing" {
  tab = open_tab("/")
  grow_shape(tab, "Line")
  press_along(tab, :mouse, css("#ruler"), [0.0, 9.0, 27.0].map(q => pixel_in_window(tab, q, 0.0)))
  expect text_of(tab, "#reading") == "27 steps east, the length of a seed’s stroke."
}

test "a drag pans without pinning the ruler, which still measures true when zoomed" {
  tab = open_tab("/")
  grow_shape(tab, "Line")
  tab.click("Zoom in")
  press_along(tab, :mouse, css("#ruler"), [13.5, 16.5].map(q => pixel_in_window(tab, q, 0.0)))
  expect text_of(tab, "#reading").starts_with("Click two points")
  click_in_window(tab, 13.5, 0.0)
  click_in_window(tab, 7.5, 0.0)
  expect text_of(tab, "#reading") == "3 steps west, the length of the smallest motif."
}

test "a smallest motif measures 3 steps on a phone, where the sample is drawn small" {
  tab = open_tab("/")
  tab.resize(360, 740)
  sample = finished(chambers.generate(1).secret, shapes.sample)
  for q in [3.0, 6.0] { click_in_window(tab, q, 0.0, bounds: Bounds(sample)) }
  expect text_of(tab, "#reading") == three_steps
}

test "the ruler works by keys, and is put away by a new crystal" {
  tab = open_tab("/")
  tab.press_in("The chamber’s window", "enter")
  for key in ["+", "+", "right", "enter"] { tab.press(key) }
  expect text_of(tab, "#reading").contains("steps east")
  grow_shape(tab, "Line")
  expect text_of(tab, "#reading").starts_with("Click two points")
}

// The ends of its first motifs are 57 pixels apart, from (379, 305).
fn grown_fern() -> BrowserTab {
  tab = player.open_laptop()
  player.grow_shape(tab, "Line")
  tab
}

test "the ruler measures at a slant, and a third click begins another measurement" {
  tab = grown_fern()
  for (x, y, reading) in [
    (379.0, 305.0, "Now click its other end."),
    (806.0, 157.0, "About 23.8 steps, at a slant to the grid."),
    (892.0, 305.0, "Now click its other end."),
    (379.0, 305.0, "27 steps west, the length of a seed’s stroke."),
  ] {
    click_at(tab, x, y)
    expect text_of(tab, "#reading") == reading
  }
}

// Here it's the window's height that sets the fern's size, and not its width.
test "the tests' own geometry finds the fern's ends on a small laptop" {
  tab = grown_fern()
  for q in [0.0, 27.0] { click_in_window(tab, q, 0.0) }
  expect text_of(tab, "#reading") == "27 steps east, the length of a seed’s stroke."
}

test "either click of a measurement may slip by 5 pixels" {
  (first_slip, second_slip) = each((0.0, 5.0), (5.0, 0.0))
  tab = grown_fern()
  press_screen(tab, :mouse, [(379.0, 305.0), (379.0 + first_slip, 305.0)])
  press_screen(tab, :mouse, [(436.0, 305.0), (436.0 + second_slip, 305.0)])
  expect text_of(tab, "#reading") == three_steps
}

test "a drag to another point measures from where it began, and two clicks put the ruler away" {
  tab = grown_fern()
  click_at(tab, 379.0, 305.0)
  press_screen(tab, :mouse, [(436.0, 305.0), (441.0, 305.0), (550.0, 305.0)])
  expect text_of(tab, "#reading") == "6 steps east."
  for _ in 0..2 { click_at(tab, 379.0, 305.0) }
  expect text_of(tab, "#reading").starts_with("Click two points")
}

// Puts the ruler away, and then clicks at each of these places along the fern.
fn set_ruler(tab: BrowserTab, clicks: [F64]) {
  if tab.is_visible("Put away") { tab.click("Put away") }
  for x in clicks { click_at(tab, x, 305.0) }
}

test "a press that stays on one point does what a still click does, wherever the ruler is" {
  set_time_limit(240s)
  hand = each(Hand.mouse, :finger)
  tab = grown_fern()

  // A point reaches 16 pixels. A finger slips sideways, since otherwise it would scroll the page.
  slips: List<List<(F64, F64)>> = if hand == :mouse {
    [[(0.0, 0.0), (0.0, -15.0)], [(0.0, 0.0), (-9.0, 9.0), (9.0, 2.0), (0.0, 0.0)]]
  } else {
    [[(0.0, 0.0), (15.0, 0.0)]]
  }

  // The ruler is away, pinned elsewhere, pinned on this very point, and laid.
  rulers: List<List<F64>> = [[], [379.0], [436.0], [379.0, 550.0]]
  for clicks in rulers {
    set_ruler(tab, clicks + [436.0])
    still = text_of(tab, "#reading")
    for slip in slips + [[(-14.0, 0.0), (14.0, 0.0)]] {
      set_ruler(tab, clicks)
      press_screen(tab, hand, slip.map(((dx, dy)) => (436.0 + dx, 305.0 + dy)))
      expect text_of(tab, "#reading") == still
    }
  }
}

test "a press that has left its point is no click, even if it comes back" {
  (hand, reading) = each((Hand.mouse, "Click two points"), (Hand.finger, "Now click its other end"))
  tab = grown_fern()
  click_at(tab, 379.0, 305.0)
  press_screen(tab, hand, [(436.0, 305.0), (493.0, 305.0), (436.0, 305.0)])
  expect text_of(tab, "#reading").starts_with(reading)
}

test "nor is a finger that rests on a point while another comes and goes" {
  tab = grown_fern()
  for finger in [1, 2] {
    tab.finger_down(css("#ruler"), 100.0 * F64(finger), 180.0, finger: finger)
  }

  for finger in each([1, 2], [2, 1]) { tab.finger_up(finger: finger) }
  expect text_of(tab, "#reading").starts_with("Click two points")
}

test "a slip pins nothing in a close-up, and picks no line while following" {
  tab = grown_fern()
  for button in ["Compare", "Follow"] { tab.click(button) }
  press_screen(tab, :mouse, [(436.0, 305.0), (444.0, 305.0)])
  expect text_of(tab, "#finding") == "Click a line to see which strokes grew it."
  for button in ["Measure", "Zoom in"] { tab.click(button) }
  press_screen(tab, :mouse, [(436.0, 305.0), (444.0, 305.0)])
  expect text_of(tab, "#reading").starts_with("Click two points")
}
