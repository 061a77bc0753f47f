// Following a line, on the page.
import test_tabs { BrowserTab, TestColor, css, open_tab }
import ./canvases { color_on }
import ./chambers
import ./crystals
import ./geometry { Bounds, canvas_of, pixel_in_window, pixel_on }
import ./samples
import ./player {
  click_at, click_in_window, drag_on, draw_fern, grow_shape, open_laptop, press_along, text_of,
  three_steps,
}

with test_tabs

const no_pick = "Click a line to see which strokes grew it."

// Grows the first chamber's line, draws the fern, and gets ready to follow its lines.
fn following_fern(lens: Str) -> BrowserTab {
  tab = open_tab("/")
  grow_shape(tab, "Line")
  draw_fern(tab)
  for button in [lens, "Follow"] { tab.click(button) }
  tab
}

// How many outlines there are just below a place on the fern.
fn outlines_below(tab: BrowserTab, q: F64, r: F64) -> Int {
  (x, y) = pixel_in_window(tab, q, r)
  is_inked = List.filled_by(20, i => tab.color_at(css("#outlines"), x, y + F64(i)).a > 60)
  List.filled_by(19, i => is_inked[i + 1] and not is_inked[i]).count(it => it)
}

fn has_pick(tab: BrowserTab) -> Bool { not ["", no_pick].has(text_of(tab, "#finding")) }

test "the switch is only in Yours and Compare, and starts on Measure in each chamber" {
  set_time_limit(120s)
  tab = open_tab("/")
  for number in [1, 2] {
    player.go_to_chamber(tab, number)
    for lens in ["Crystal", "Motifs", "Compare", "Yours"] {
      tab.click(lens)
      expect tab.is_visible("Follow") == ["Compare", "Yours"].has(lens)
    }

    tab.press_in("The chamber’s window", "enter")
    expect text_of(tab, "#reading") == "Now click its other end."
    tab.click("Follow")
    expect text_of(tab, "#finding") == no_pick
  }
}

test "a click within 16 pixels outlines a line and its ancestors, and one further off drops them" {
  set_time_limit(120s)
  tab = following_fern("Yours")
  click_in_window(tab, 0.5, 0.0, below: 15.0)
  expect [0.5, 2.3, 6.0, 20.0].map(q => outlines_below(tab, q, 0.0)) == [4, 3, 2, 1]
  tab.right_click(css("#ruler"))
  expect outlines_below(tab, 0.5, 0.0) == 4
  click_in_window(tab, 0.5, 0.0, below: 17.5)
  expect not has_pick(tab) and outlines_below(tab, 0.5, 0.0) == 0

  // The reach is in pixels, so it's fewer steps in a close-up.
  tab.click("Zoom in")
  for (pixels, is_in_reach) in [(15.0, true), (17.5, false)] {
    click_in_window(tab, 12.5, 0.0, below: pixels)
    expect has_pick(tab) == is_in_reach
  }
}

test "a missing line can be followed in Compare, but not in Yours" {
  set_time_limit(120s)
  tab = open_tab("/")
  grow_shape(tab, "Line")
  drag_on(tab, :bench, [(0, 0), (3, 0)])
  for button in ["Yours", "Follow"] { tab.click(button) }
  click_in_window(tab, 20.5, 6.0)
  expect not has_pick(tab)
  tab.click("Compare")
  click_in_window(tab, 20.5, 6.0)
  expect text_of(tab, "#finding") == "Your recipe grew no line here."
  expect outlines_below(tab, 20.3, 6.0) == 1
}

test "the pick goes on Escape, or when the recipe, crystal, lens or generation changes" {
  set_time_limit(240s)
  tab = following_fern("Yours")
  for change in ["Undo", "Redo", "Generation 2", "Compare", "Grow", "Sample crystal"] {
    tab.press_in("The chamber’s window", "enter")
    expect has_pick(tab)
    tab.click(change)
    expect not has_pick(tab)
  }

  for place in [".glass", ".pad-bench", ".sill [aria-pressed=true]"] {
    tab.press_in("The chamber’s window", "enter")
    expect has_pick(tab)
    tab.press_in(css(place), "escape")
    expect not has_pick(tab)
  }

  // A tooltip that's showing takes the first Escape.
  tab.press_in("The chamber’s window", "enter")
  tab.press_in("Compare", "escape")
  expect has_pick(tab)
  tab.press("escape")
  expect not has_pick(tab)
}

test "the pick outlasts all else, until another tab changes the recipe" {
  set_time_limit(120s)
  tab = following_fern("Yours")
  tab.click("Undo")
  click_in_window(tab, 0.5, 0.0)
  for button in ["Yours", "Generation 3", "Ring", "Try the lock", "Zoom in", "Measure", "Follow"] {
    tab.click(button)
    expect has_pick(tab)
  }

  other = open_tab("/")
  grow_shape(other, "Triangle")
  expect has_pick(tab)
  other.click("Hint")
  expect not has_pick(tab)
}

test "no click, drag or Escape moves the ruler while following" {
  set_time_limit(120s)
  tab = following_fern("Compare")
  tab.click("Measure")
  for q in [0.0, 3.0] { click_in_window(tab, q, 0.0) }
  tab.click("Follow")
  press_along(tab, :mouse, css("#ruler"), [(100.0, 100.0), pixel_in_window(tab, 9.0, 0.0)])
  expect not has_pick(tab)
  tab.press("escape")
  click_in_window(tab, 9.0, 0.0)
  expect has_pick(tab) and text_of(tab, "#reading") == three_steps

  // Back on Measure, Escape takes one thing away at a time.
  tab.click("Measure")
  tab.press_in("The chamber’s window", "escape")
  expect not has_pick(tab) and text_of(tab, "#reading") == three_steps
  tab.press("escape")
  expect text_of(tab, "#reading").starts_with("Click two points")
}

fn ancestry(tab: BrowserTab) -> List<Text> {
  List.filled_by(tab.count(css("#ancestry button")), i => {
    name = tab.name_of(step_button(i))
    name.strip_prefix("Generation {i + 1}: the ") else panic("the steps are out of order")
  })
}

fn step_button(i: Int) -> Text { css("#ancestry button:nth-child({i + 1})") }
fn of_ice(ends: Str) -> Text { "ice pattern’s stroke from {ends}" }

// No crystal, pad or tracing is violet. Ice has more green than red, and rose more red than blue.
fn is_violet(pixel: TestColor) -> Bool {
  pixel.a > 200 and pixel.b > pixel.r + 50 and pixel.r > pixel.g + 25
}

fn is_lit(tab: BrowserTab, q: F64, r: F64) -> Bool {
  (x, y) = pixel_in_window(tab, q, r)
  is_violet(tab.color_at(css("#halos"), x, y))
}

// A mark shows to either side of its stroke.
fn is_marked(tab: BrowserTab, q: F64, r: F64) -> Bool {
  (x, y) = pixel_on(tab, :bench, q, r)
  is_violet(tab.color_at(canvas_of(:bench), x, y + 9.0))
}

// Which of the three strokes along the fern's stem is marked in a step's picture.
fn marked_on_stem(tab: BrowserTab, i: Int) -> List<Int> {
  picture = css("#ancestry button:nth-child({i + 1}) canvas")
  box = tab.bounding_box(picture)
  [0, 1, 2].filter(q => {
    x = box.width * (F64(q) + 0.6) / 3.6
    is_violet(tab.color_at(picture, x, box.height / 2.0 + 2.5))
  })
}

test "a line's ancestry is shown, and a stroke that's chosen is marked and lights its lines" {
  set_time_limit(120s)
  tab = following_fern("Yours")
  tab.click("Generation 2")
  click_in_window(tab, 18.0, 7.5)
  expect ancestry(tab) == ["(2, 0) to (2, 1)", "(2, 0) to (3, 0)"].map(of_ice)
  expect marked_on_stem(tab, 1) == [2] and not tab.is_visible("Next")
  tab.click(step_button(1))
  expect text_of(tab, "#finding") == "This stroke leads to 9 lines."
  expect is_marked(tab, 2.8, 0.0) and not is_marked(tab, 0.2, 0.0)
  expect [1.5, 7.5, 13.5, 16.5, 19.5, 25.5].map(q => is_lit(tab, q, 0.0))
    == [false, true, false, true, true, true]

  tab.click("Generation 3")
  expect ancestry(tab).is_empty() and not is_lit(tab, 7.5, 0.0) and not is_marked(tab, 2.8, 0.0)
  click_in_window(tab, 0.5, 0.0)
  expect ancestry(tab) == List.filled(3, of_ice("(0, 0) to (1, 0)"))
  for i in 0..3 {
    tab.click(step_button(i))
    expect text_of(tab, "#finding") == "This stroke leads to 61 lines."
    expect marked_on_stem(tab, i) == [0] and tab.count(css("#ancestry [aria-pressed=true]")) == 1
  }
}

test "in Compare, the stroke whose arrow is wrong leads to the most faults" {
  set_time_limit(120s)
  tab = following_fern("Compare")
  drag_on(tab, :bench, [(2, 1), (2, 0)])
  expect text_of(tab, "#caption")
    == "Yours has 23 missing (bright), 0 miscolored (beads) and 23 extra (dashed)."
  click_in_window(tab, 20.5, 6.0)
  expect text_of(tab, "#finding") == "Your recipe grew no line here." and ancestry(tab).is_empty()

  click_in_window(tab, 5.5, 1.0)
  expect ancestry(tab) == ["(0, 0) to (1, 0)", "(2, 1) to (2, 0)", "(2, 0) to (3, -1)"].map(of_ice)
  for i, count in [6, 23, 14] {
    tab.click(step_button(i))
    expect text_of(tab, "#finding")
      == "This stroke leads to 61 lines. {count} of them are on edges marked wrong."
  }

  expect is_lit(tab, 5.5, 1.0) and is_marked(tab, 2.8, -0.8)
  drag_on(tab, :bench, [(2, 0), (2, 1)])
  expect text_of(tab, "#caption") == "Your recipe grows exactly this crystal." and not has_pick(tab)
  expect not is_lit(tab, 5.5, 1.0) and not is_marked(tab, 2.8, -0.8)
  expect outlines_below(tab, 0.5, 0.0) == 0
}

test "Next goes round the lines that share an edge, and a stroke opens its own pattern" {
  set_time_limit(120s)
  tab = open_tab("/")
  player.go_to_chamber(tab, 3)
  drag_on(tab, :seed, [(0, 0), (1, 0)])
  player.pick_pen(tab, :seed, "Rose")
  drag_on(tab, :seed, [(1, 0), (2, 0)])
  tab.click("Grow")
  for q in [0, 3] { drag_on(tab, :bench, [(q, 0), (q + 1, 0)]) }
  tab.click("Rose")
  player.pick_pen(tab, :bench, "Rose")
  drag_on(tab, :bench, [(0, 0), (1, 0)])
  for button in ["Yours", "Follow"] { tab.click(button) }
  expect text_of(tab, "#caption") == "Generation 3 of your recipe: 9 lines, 8 visible."

  // The player's lines all lie within the chamber's crystal, so that alone fills the window.
  wanted = crystals.finished(chambers.generate(3).secret, samples.ice_then_rose())
  click_in_window(tab, 27.5, 0.0, bounds: Bounds(wanted))
  rose_steps = List<Text>.filled(3, "rose pattern’s stroke from (0, 0) to (1, 0)")
  expect text_of(tab, "#turn") == "1 of 2" and ancestry(tab) == rose_steps

  tab.click("Next")
  expect text_of(tab, "#turn") == "2 of 2" and text_of(tab, "#finding").contains("this ice line")
  expect ancestry(tab) == ["(3, 0) to (4, 0)", "(0, 0) to (1, 0)", "(0, 0) to (1, 0)"].map(of_ice)
  tab.click(step_button(0))
  expect text_of(tab, "#finding") == "This stroke leads to 7 lines."
  expect player.bench_label(tab) == "The ice pattern, with 2 strokes" and is_marked(tab, 3.8, 0.0)
  tab.click("Rose")
  expect not is_marked(tab, 3.8, 0.0)

  tab.click("Next")
  expect text_of(tab, "#turn") == "1 of 2" and ancestry(tab) == rose_steps
  expect tab.count(css("#ancestry [aria-pressed=true]")) == 0
  expect text_of(tab, "#finding") == "These strokes grew this rose line. Choose one."
}

test "looking changes neither the ruler, the saved work nor what Ctrl+Z undoes" {
  set_time_limit(120s)
  tab = open_tab("/")
  grow_shape(tab, "Line")
  draw_fern(tab)
  for q in [0.0, 3.0] { click_in_window(tab, q, 0.0) }
  saved = tab.stored_keys(:local).map(key => tab.stored(:local, key))

  for button in ["Yours", "Follow"] { tab.click(button) }
  tab.press_in("The chamber’s window", "enter")
  tab.click(step_button(0))
  tab.press_in("The chamber’s window", "escape")
  expect not has_pick(tab) and text_of(tab, "#reading") == three_steps
  expect tab.stored_keys(:local).map(key => tab.stored(:local, key)) == saved

  // Undo takes away the last stroke, and shows the tracing that was under it.
  tab.press("ctrl+z")
  expect player.saved_notebook(tab, 1).draft.ice == samples.fern()[..4]
  expect color_on(tab, :bench, 2.5, -0.5).b > 150

  tab.click("Crystal")
  click_in_window(tab, 9.0, 0.0)
  expect text_of(tab, "#reading") == "Now click its other end."
}

test "in Compare, a stroke that leads to one wrong line says so in the singular" {
  tab = open_laptop()
  grow_shape(tab, "Line")
  drag_on(tab, :bench, [(3, 0), (4, 0)])
  tab.click("Compare")
  expect text_of(tab, "#caption")
    == "Yours has 125 missing (bright), 0 miscolored (beads) and 1 extra (dashed)."
  tab.click("Follow")
  click_at(tab, 909.0, 305.0)
  expect ancestry(tab).size == 3
  tab.click(step_button(0))
  expect text_of(tab, "#finding")
    == "This stroke leads to 1 line. 1 of them is on an edge marked wrong."
}

test "a line of generation 1 has one stroke in its ancestry, which leads to just that line" {
  tab = open_laptop()
  grow_shape(tab, "Line")
  draw_fern(tab)
  for button in ["Yours", "Generation 1", "Follow"] { tab.click(button) }
  click_at(tab, 764.0, 231.0)
  expect ancestry(tab) == [of_ice("(2, 0) to (2, 1)")]
  tab.click(step_button(0))
  expect text_of(tab, "#finding") == "This stroke leads to 1 line."
}
