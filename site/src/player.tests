// The things that a player does, for the page tests.
import json
import test_tabs { BoundingBox, BrowserTab, TestColor, css }
import ./chambers { Number }
import ./crystals { Crystal }
import ./grid { Edge }
import ./notebooks { Notebook }
import ./pads { Pad }
import ./plane { Vector }
import ./strokes { Color }

pub fn text_of(tab: BrowserTab, selector: Str) -> Text { tab.texts(css(selector)).join(" | ") }

pub fn is_inside(inner: BoundingBox, outer: BoundingBox) -> Bool {
  outer.x <= inner.x <= outer.x + outer.width - inner.width
    and outer.y <= inner.y <= outer.y + outer.height - inner.height
}

pub fn grow_shape(tab: BrowserTab, shape: Str) {
  tab.click(shape)
  tab.click("Grow")
}

pub fn canvas_of(pad: Pad) -> Text { css(".pad-{pad.name} canvas") }

// Where a place on the grid is drawn on a pad. This doesn't use the page's own geometry.
pub fn pixel_on(tab: BrowserTab, pad: Pad, q: F64, r: F64) -> (F64, F64) {
  box = tab.bounding_box(canvas_of(pad))
  (steps_across, middle) = if pad == :seed { (4.5, 0.0) } else { (5.5, 1.5) }
  step = min(box.width / steps_across, box.height / 3.964)
  (box.width / 2.0 + (q + r / 2.0 - middle) * step, box.height / 2.0 - r * 0.866 * step)
}

pub fn point_on(tab: BrowserTab, pad: Pad, q: F64, r: F64) {
  (x, y) = pixel_on(tab, pad, q, r)
  tab.point_at(canvas_of(pad), x, y)
}

pub fn drag_on(tab: BrowserTab, pad: Pad, points: [(Int, Int)]) {
  for i, (q, r) in points {
    point_on(tab, pad, F64(q), F64(r))
    if i == 0 { tab.pointer_down() }
  }

  tab.pointer_up()
}

// Names a pixel that is solid ice, rose or gold.
pub fn color_name(pixel: TestColor) -> Text {
  for (name, r, g, b) in [("ice", 155, 228, 255), ("rose", 255, 111, 177), ("gold", 255, 212, 94)] {
    is_close = (pixel.r - r).abs() + (pixel.g - g).abs() + (pixel.b - b).abs() < 40
    if is_close and pixel.a > 200 { return name }
  }

  "nothing"
}

// This still works on a line that is faint, or is tinted by the glow of its neighbors.
pub fn hue_of(pixel: TestColor) -> Color? {
  if pixel.b > pixel.r { return :ice }
  if pixel.r > pixel.b > pixel.g { return :rose }
  if pixel.r > pixel.g > pixel.b { :gold } else { none }
}

pub fn color_on(tab: BrowserTab, pad: Pad, q: F64, r: F64) -> Text {
  (x, y) = pixel_on(tab, pad, q, r)
  color_name(tab.color_at(canvas_of(pad), x, y))
}

// Sketches the secret of the first chamber.
pub fn draw_fern(tab: BrowserTab) {
  drag_on(tab, :bench, [(0, 0), (3, 0)])
  drag_on(tab, :bench, [(2, 0), (2, 1)])
  drag_on(tab, :bench, [(2, 0), (3, -1)])
}

pub fn seed_label(tab: BrowserTab) -> Text { tab.name_of(css(".pad-seed")) }
pub fn bench_label(tab: BrowserTab) -> Text { tab.name_of(css(".pad-bench")) }

// Where a place on the grid is in the window, while that shows the whole of the first chamber's
// line. Its crystal is 27 steps wide, and has a margin of one step and then 8%.
pub fn pixel_of_fern(tab: BrowserTab, q: F64, r: F64) -> (F64, F64) {
  box = tab.bounding_box(css("#crystal"))
  step = box.width / (29.0 * 1.08)
  (box.width / 2.0 + (q + r / 2.0 - 13.5) * step, box.height / 2.0 - r * 0.866 * step)
}

pub fn color_of_fern(tab: BrowserTab, q: F64, r: F64) -> Text {
  (x, y) = pixel_of_fern(tab, q, r)
  color_name(tab.color_at(css("#crystal"), x, y))
}

pub fn pin_on_fern(tab: BrowserTab, q: F64, r: F64) {
  (x, y) = pixel_of_fern(tab, q, r)
  tab.point_at(css("#ruler"), x, y)
  tab.pointer_down()
  tab.pointer_up()
}

pub fn go_to_chamber(tab: BrowserTab, number: Int) {
  tab.click("Chambers")
  tab.type(css("#chamber-number"), "{number}")
  tab.click("Go")
}

pub fn saved_notebook(tab: BrowserTab, number: Number) -> Notebook {
  saved = json.decode<Map<Number, Notebook>>(tab.stored(:local, "notebooks") else "[]")
  saved.get(number) else Notebook()
}

pub fn pick_pen(tab: BrowserTab, pad: Pad, color: Str) {
  tab.click(css("#{pad.name} [aria-label='{color} pen']"))
}

// A star's crystal is solid in the middle, and a ring's is hollow.
pub fn is_solid_in_middle(tab: BrowserTab, selector: Str) -> Bool {
  box = tab.bounding_box(css(selector))
  tab.color_at(css(selector), box.width / 2.0, box.height / 2.0).a > 50
}

// The place that is `share` of the way along an edge. This doesn't use the page's own geometry.
pub fn along(edge: Edge, share: F64) -> Vector {
  step = edge.direction.step()
  (q, r) = (F64(edge.start.q) + F64(step.q) * share, F64(edge.start.r) + F64(step.r) * share)
  Vector { x: q + r / 2.0, y: -r * 0.866 }
}

// How a canvas shows the whole of a crystal, with a margin of one step and then 8%.
pub data Fit { middle: Vector, step: F64, size: Vector }

pub fn Fit.new(crystal: Crystal, size: Vector) -> Fit {
  ends = crystal.keys().flat_map(edge => [along(edge, 0.0), along(edge, 1.0)])
  (xs, ys) = (ends.map(end => end.x).sorted(), ends.map(end => end.y).sorted())
  low = Vector { x: xs[0], y: ys[0] }
  span = Vector { x: xs[xs.size - 1], y: ys[ys.size - 1] } - low
  step = min(size.x / (span.x + 2.0), size.y / (span.y + 2.0)) / 1.08
  Fit { middle: low + span / 2.0, step, size }
}

pub fn Fit.pixel(self, place: Vector) -> Vector { @size / 2.0 + (place - @middle) * @step }

// Reads the middle of each of a crystal's lines from a canvas, and keeps the colors that are
// bright.
pub fn bright_lines(tab: BrowserTab, selector: Str, crystal: Crystal) -> Crystal {
  box = tab.bounding_box(css(selector))
  fit = Fit(crystal, Vector { x: box.width, y: box.height })
  var seen = Map<Edge, Color>()
  for edge, _ in crystal {
    middle = fit.pixel(along(edge, 0.5))
    pixel = tab.color_at(css(selector), middle.x, middle.y)
    if pixel.a > 200 { seen[edge] = hue_of(pixel) else continue }
  }

  seen
}

// A first visit on the screen that the tickets give their pixels for.
pub fn open_laptop() -> BrowserTab {
  tab = test_tabs.open_tab("/")
  tab.resize(1366, 650)
  tab
}

pub type Hand = mouse | finger

// These are pixels of the screen. With only one, it's a click or a tap.
pub fn press_along(tab: BrowserTab, hand: Hand, pixels: [(F64, F64)]) {
  surface = css(if tab.count(css("dialog")) > 0 { "dialog" } else { "html" })
  box = tab.bounding_box(surface)
  for i, pixel in pixels {
    (x, y) = (pixel.0 - box.x, pixel.1 - box.y)
    match hand {
      :mouse => {
        tab.point_at(surface, x, y)
        if i == 0 { tab.pointer_down() }
      }
      :finger if i == 0 => tab.finger_down(surface, x, y)
      :finger => tab.finger_move(surface, x, y)
    }
  }

  if hand == :mouse { tab.pointer_up() } else { tab.finger_up() }
}

pub fn click_at(tab: BrowserTab, x: F64, y: F64) { press_along(tab, :mouse, [(x, y)]) }
