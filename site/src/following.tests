// Following a line, on the page.
import test_tabs { BrowserTab, css, open_tab }
import ./player { drag_on, draw_fern, grow_shape, pin_on_fern, text_of }

with test_tabs

const no_pick = "Click a line to see which strokes grew it."
const three_steps = "3 steps east, the length of the smallest motif."

// Grows the first chamber's line, draws the fern, and gets ready to follow its lines.
fn following_fern(lens: Str) -> BrowserTab {
  tab = open_tab("/")
  grow_shape(tab, "Line")
  draw_fern(tab)
  for button in [lens, "Follow"] { tab.click(button) }
  tab
}

// This is `pixels` below a place on the fern.
fn click_below(tab: BrowserTab, q: F64, r: F64, pixels: F64) {
  (x, y) = player.pixel_of_fern(tab, q, r)
  tab.point_at(css("#ruler"), x, y + pixels)
  tab.pointer_down()
  tab.pointer_up()
}

fn click_on(tab: BrowserTab, q: F64, r: F64) { click_below(tab, q, r, 0.0) }

// How many outlines there are just below a place on the fern.
fn outlines_below(tab: BrowserTab, q: F64, r: F64) -> Int {
  (x, y) = player.pixel_of_fern(tab, q, r)
  is_inked = List.filled_by(20, i => tab.color_at(css("#outlines"), x, y + F64(i)).a > 60)
  List.filled_by(19, i => is_inked[i + 1] and not is_inked[i]).count(it => it)
}

fn has_pick(tab: BrowserTab) -> Bool { not ["", no_pick].has(text_of(tab, "#finding")) }

test "the switch is only in Yours and Compare, and starts on Measure in each chamber" {
  set_time_limit(120s)
  tab = open_tab("/")
  for number in [1, 2] {
    player.go_to_chamber(tab, number)
    for lens in ["Crystal", "Motifs", "Compare", "Yours"] {
      tab.click(lens)
      expect tab.is_visible("Follow") == ["Compare", "Yours"].has(lens)
    }

    tab.press_in("The chamber’s window", "enter")
    expect text_of(tab, "#reading") == "Now click its other end."
    tab.click("Follow")
    expect text_of(tab, "#finding") == no_pick
  }
}

test "a click within 16 pixels outlines a line and its ancestors, and one further off drops them" {
  set_time_limit(120s)
  tab = following_fern("Yours")
  click_below(tab, 0.5, 0.0, 15.0)
  expect [0.5, 2.3, 6.0, 20.0].map(q => outlines_below(tab, q, 0.0)) == [4, 3, 2, 1]
  tab.right_click(css("#ruler"))
  expect outlines_below(tab, 0.5, 0.0) == 4
  click_below(tab, 0.5, 0.0, 17.5)
  expect not has_pick(tab) and outlines_below(tab, 0.5, 0.0) == 0

  // The reach is in pixels, so it's fewer steps in a close-up.
  tab.click("Zoom in")
  for (pixels, is_in_reach) in [(15.0, true), (17.5, false)] {
    click_below(tab, 12.5, 0.0, pixels)
    expect has_pick(tab) == is_in_reach
  }
}

test "a missing line can be followed in Compare, but not in Yours" {
  set_time_limit(120s)
  tab = open_tab("/")
  grow_shape(tab, "Line")
  drag_on(tab, :bench, [(0, 0), (3, 0)])
  for button in ["Yours", "Follow"] { tab.click(button) }
  click_on(tab, 20.5, 6.0)
  expect not has_pick(tab)
  tab.click("Compare")
  click_on(tab, 20.5, 6.0)
  expect text_of(tab, "#finding") == "Your recipe grew no line here."
  expect outlines_below(tab, 20.3, 6.0) == 1
}

test "the pick goes on Escape, or when the recipe, crystal, lens or generation changes" {
  set_time_limit(240s)
  tab = following_fern("Yours")
  for change in ["Undo", "Redo", "Generation 2", "Compare", "Grow", "Sample crystal"] {
    tab.press_in("The chamber’s window", "enter")
    expect has_pick(tab)
    tab.click(change)
    expect not has_pick(tab)
  }

  for place in [".glass", ".pad-bench", ".sill [aria-pressed=true]"] {
    tab.press_in("The chamber’s window", "enter")
    expect has_pick(tab)
    tab.press_in(css(place), "escape")
    expect not has_pick(tab)
  }

  // A tooltip that's showing takes the first Escape.
  tab.press_in("The chamber’s window", "enter")
  tab.press_in("Compare", "escape")
  expect has_pick(tab)
  tab.press("escape")
  expect not has_pick(tab)
}

test "the pick outlasts all else, until another tab changes the recipe" {
  set_time_limit(120s)
  tab = following_fern("Yours")
  tab.click("Undo")
  click_on(tab, 0.5, 0.0)
  for button in ["Yours", "Generation 3", "Ring", "Try the lock", "Zoom in", "Measure", "Follow"] {
    tab.click(button)
    expect has_pick(tab)
  }

  other = open_tab("/")
  grow_shape(other, "Triangle")
  expect has_pick(tab)
  other.click("Hint")
  expect not has_pick(tab)
}

test "no click, drag or Escape moves the ruler while following" {
  set_time_limit(120s)
  tab = following_fern("Compare")
  tab.click("Measure")
  for q in [0.0, 3.0] { pin_on_fern(tab, q, 0.0) }
  tab.click("Follow")
  tab.point_at(css("#ruler"), 100.0, 100.0)
  tab.pointer_down()
  (x, y) = player.pixel_of_fern(tab, 9.0, 0.0)
  tab.point_at(css("#ruler"), x, y)
  tab.pointer_up()
  expect not has_pick(tab)
  tab.press("escape")
  click_on(tab, 9.0, 0.0)
  expect has_pick(tab) and text_of(tab, "#reading") == three_steps

  // Back on Measure, Escape takes one thing away at a time.
  tab.click("Measure")
  tab.press_in("The chamber’s window", "escape")
  expect not has_pick(tab) and text_of(tab, "#reading") == three_steps
  tab.press("escape")
  expect text_of(tab, "#reading").starts_with("Click two points")
}
