// The things that a player does, for the page tests.
import json
import test_tabs { BoundingBox, BrowserTab, css }
import ./chambers { Number }
import ./crystals { Crystal }
import ./geometry { Bounds, canvas_of, fern_bounds, pixel_in_window, pixel_on }
import ./notebooks { Notebook }
import ./pads { Pad }
import ./strokes { Color, Stroke }

// What the ruler says of a smallest motif.
pub const three_steps = "3 steps east, the length of the smallest motif."

// A first visit on a small laptop. Tests that give pixels of the screen rely on this size.
pub fn open_laptop() -> BrowserTab {
  tab = test_tabs.open_tab("/")
  tab.resize(1366, 650)
  tab
}

// A first visit on a device that has a touch screen, or on one that hasn't.
pub fn open_device(has_touch: Bool = false) -> BrowserTab {
  tab = test_tabs.open_blank_tab()
  if has_touch { tab.add_touch_screen() }
  tab.visit("/")
  tab
}

pub fn text_of(tab: BrowserTab, selector: Str) -> Text { tab.texts(css(selector)).join(" | ") }

pub fn is_inside(inner: BoundingBox, outer: BoundingBox) -> Bool {
  outer.x <= inner.x <= outer.x + outer.width - inner.width
    and outer.y <= inner.y <= outer.y + outer.height - inner.height
}

pub fn grow_shape(tab: BrowserTab, shape: Str) {
  tab.click(shape)
  tab.click("Grow")
}

pub fn seed_label(tab: BrowserTab) -> Text { tab.name_of(css(".pad-seed")) }
pub fn bench_label(tab: BrowserTab) -> Text { tab.name_of(css(".pad-bench")) }

pub fn go_to_chamber(tab: BrowserTab, number: Int) {
  tab.click("Chambers")
  tab.type(css("#chamber-number"), "{number}")
  tab.click("Go")
}

pub fn pick_pen(tab: BrowserTab, pad: Pad, color: Str) {
  tab.click(css("#{pad.name} [aria-label='{color} pen']"))
}

pub type Hand = mouse | finger

// Presses on the first pixel, and lets go on the last. With only one, it's a click or a tap.
pub fn press_along(tab: BrowserTab, hand: Hand, target: Str, pixels: [(F64, F64)]) {
  for i, (x, y) in pixels {
    match hand {
      :mouse => {
        tab.point_at(target, x, y)
        if i == 0 { tab.pointer_down() }
      }
      :finger if i == 0 => tab.finger_down(target, x, y)
      :finger => tab.finger_move(target, x, y)
    }
  }

  if hand == :mouse { tab.pointer_up() } else { tab.finger_up() }
}

// These pixels are counted from the corner of the screen.
pub fn press_screen(tab: BrowserTab, hand: Hand, pixels: [(F64, F64)]) {
  surface = css(if tab.count(css("dialog")) > 0 { "dialog" } else { "html" })
  box = tab.bounding_box(surface)
  press_along(tab, hand, surface, pixels.map(((x, y)) => (x - box.x, y - box.y)))
}

pub fn click_at(tab: BrowserTab, x: F64, y: F64) { press_screen(tab, :mouse, [(x, y)]) }

// Clicks a place on the grid, or `below` pixels under it.
pub fn click_in_window(
  tab: BrowserTab,
  q: F64,
  r: F64,
  bounds: Bounds = fern_bounds,
  below: F64 = 0.0,
) {
  (x, y) = pixel_in_window(tab, q, r, bounds: bounds)
  press_along(tab, :mouse, css("#ruler"), [(x, y + below)])
}

pub fn drag_on(tab: BrowserTab, pad: Pad, points: [(Int, Int)], hand: Hand = :mouse) {
  pixels = points.map(((q, r)) => pixel_on(tab, pad, F64(q), F64(r)))
  press_along(tab, hand, canvas_of(pad), pixels)
}

pub fn point_on(tab: BrowserTab, pad: Pad, q: F64, r: F64) {
  (x, y) = pixel_on(tab, pad, q, r)
  tab.point_at(canvas_of(pad), x, y)
}

// Sketches the secret of the first chamber.
pub fn draw_fern(tab: BrowserTab) {
  drag_on(tab, :bench, [(0, 0), (3, 0)])
  drag_on(tab, :bench, [(2, 0), (2, 1)])
  drag_on(tab, :bench, [(2, 0), (3, -1)])
}

fn saved_notebooks(tab: BrowserTab) -> Map<Number, Notebook> {
  json.decode<Map<Number, Notebook>>(tab.stored(:local, "notebooks") else "[]")
}

pub fn saved_notebook(tab: BrowserTab, number: Number) -> Notebook {
  saved_notebooks(tab).get(number) else Notebook()
}

// Writes in a chamber's notebook as another tab would. Unless it `is_heard`, this tab is left at
// the moment before it hears of that.
pub fn write_elsewhere(
  tab: BrowserTab,
  number: Number,
  change: fn(edit Notebook),
  is_heard: Bool = true,
) {
  var saved = saved_notebooks(tab)
  change(edit saved.get_or_insert(number, Notebook()))
  tab.store(:local, "notebooks", json.encode(saved), is_heard: is_heard)
}

// Grows one stroke in a chamber, and returns the crystal that should now be in the window.
pub fn grow_line(tab: BrowserTab, number: Number, color: Color) -> Crystal {
  go_to_chamber(tab, number)
  pick_pen(tab, :seed, color.label)
  grow_shape(tab, "Line")
  crystals.finished(chambers.generate(number).secret, [Stroke(0, 0, :east, color)])
}
