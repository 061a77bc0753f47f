// Reads the page's canvases back, for the page tests.
import test_tabs { BrowserTab, TestColor, css }
import ./crystals { Crystal }
import ./geometry { Bounds, Fit, along, canvas_of, fern_bounds, pixel_in_window, pixel_on, size_of }
import ./grid { Edge }
import ./pads { Pad }
import ./strokes { Color }

pub fn color_on(tab: BrowserTab, pad: Pad, q: F64, r: F64) -> TestColor {
  (x, y) = pixel_on(tab, pad, q, r)
  tab.color_at(canvas_of(pad), x, y)
}

pub fn color_in_window(
  tab: BrowserTab,
  q: F64,
  r: F64,
  bounds: Bounds = fern_bounds,
  zoom: F64 = 1.0,
) -> TestColor {
  (x, y) = pixel_in_window(tab, q, r, bounds: bounds, zoom: zoom)
  tab.color_at(css("#crystal"), x, y)
}

// Names a pixel that is solid ice, rose or gold.
pub fn color_name(pixel: TestColor) -> Text {
  for (name, r, g, b) in [("ice", 155, 228, 255), ("rose", 255, 111, 177), ("gold", 255, 212, 94)] {
    is_close = (pixel.r - r).abs() + (pixel.g - g).abs() + (pixel.b - b).abs() < 40
    if is_close and pixel.a > 200 { return name }
  }

  "nothing"
}

// This still works on a line that is faint, or is tinted by the glow of its neighbors.
pub fn hue_of(pixel: TestColor) -> Color? {
  if pixel.b > pixel.r { return :ice }
  if pixel.r > pixel.b > pixel.g { return :rose }
  if pixel.r > pixel.g > pixel.b { :gold } else { none }
}

// A star's crystal is solid in the middle, and a ring's is hollow.
pub fn is_solid_in_middle(tab: BrowserTab, selector: Str) -> Bool {
  box = tab.bounding_box(css(selector))
  tab.color_at(css(selector), box.width / 2.0, box.height / 2.0).a > 50
}

// Reads the middle of each of a crystal's lines from a canvas, and keeps the colors that are
// bright.
pub fn bright_lines(tab: BrowserTab, selector: Str, crystal: Crystal) -> Crystal {
  fit = Fit(Bounds(crystal), size_of(tab, css(selector)))
  var seen = Map<Edge, Color>()
  for edge, _ in crystal {
    middle = fit.pixel(along(edge, 0.5))
    pixel = tab.color_at(css(selector), middle.x, middle.y)
    if pixel.a > 200 { seen[edge] = hue_of(pixel) else continue }
  }

  seen
}

// Those of the lines that the window shows as dashes, which are white somewhere along their length.
pub fn dashed_lines(tab: BrowserTab, lines: Crystal, bounds: Bounds) -> Crystal {
  fit = Fit(bounds, size_of(tab, css("#crystal")))
  var seen = Map<Edge, Color>()
  for edge, color in lines {
    is_dashed = [0.5, 0.3, 0.7, 0.4, 0.6].any(share => {
      spot = fit.pixel(along(edge, share))
      pixel = tab.color_at(css("#crystal"), spot.x, spot.y)
      pixel.r > 240 and pixel.b > 240 and pixel.a > 50
    })

    if is_dashed { seen[edge] = color }
  }

  seen
}
