// Where things are drawn, for the page tests. None of this uses the page's own geometry.
import test_tabs { BrowserTab, css }
import ./crystals { Crystal }
import ./grid { Edge }
import ./pads { Pad }
import ./plane { Vector }

const row_height = 0.866

fn place(q: F64, r: F64) -> Vector { Vector { x: q + r / 2.0, y: -r * row_height } }

// The place that is `share` of the way along an edge.
pub fn along(edge: Edge, share: F64) -> Vector {
  step = edge.direction.step()
  place(F64(edge.start.q) + F64(step.q) * share, F64(edge.start.r) + F64(step.r) * share)
}

// The rectangle that just holds a picture, in steps.
pub data Bounds { low: Vector, high: Vector }

pub fn Bounds.new(crystal: Crystal) -> Bounds {
  ends = crystal.keys().flat_map(edge => [along(edge, 0.0), along(edge, 1.0)])
  (xs, ys) = (ends.map(end => end.x).sorted(), ends.map(end => end.y).sorted())
  Bounds {
    low: Vector { x: xs[0], y: ys[0] },
    high: Vector { x: xs[xs.size - 1], y: ys[ys.size - 1] },
  }
}

// The first chamber's line grows into a fern 27 steps long, with 9 rows to each side.
pub const fern_bounds = Bounds {
  low: Vector { x: 0.0, y: -9.0 * row_height },
  high: Vector { x: 27.0, y: 9.0 * row_height },
}

// These also hold what grows from a stroke of the workbench that ends at (4, 0).
pub const long_fern_bounds = Bounds { ..fern_bounds, high: Vector { ..fern_bounds.high, x: 40.0 } }

// How a canvas shows the whole of a picture, with a margin of one step and then 8%.
pub data Fit { middle: Vector, step: F64, size: Vector }

pub fn Fit.new(bounds: Bounds, size: Vector) -> Fit {
  span = bounds.high - bounds.low
  step = min(size.x / (span.x + 2.0), size.y / (span.y + 2.0)) / 1.08
  Fit { middle: bounds.low + span / 2.0, step, size }
}

pub fn Fit.pixel(self, spot: Vector) -> Vector { @size / 2.0 + (spot - @middle) * @step }

pub fn size_of(tab: BrowserTab, target: Str) -> Vector {
  box = tab.bounding_box(target)
  Vector { x: box.width, y: box.height }
}

// Where a place on the grid is in the window, while that shows `bounds`, zoomed about their middle.
pub fn pixel_in_window(
  tab: BrowserTab,
  q: F64,
  r: F64,
  bounds: Bounds = fern_bounds,
  zoom: F64 = 1.0,
) -> (F64, F64) {
  fit = Fit(bounds, size_of(tab, css("#crystal")))
  pixel = Fit { ..fit, step: fit.step * zoom }.pixel(place(q, r))
  (pixel.x, pixel.y)
}

pub fn canvas_of(pad: Pad) -> Text { css(".pad-{pad.name} canvas") }

// Where a place on the grid is on a pad.
pub fn pixel_on(tab: BrowserTab, pad: Pad, q: F64, r: F64) -> (F64, F64) {
  size = size_of(tab, canvas_of(pad))
  (steps_across, middle) = if pad == :seed { (4.5, 0.0) } else { (5.5, 1.5) }
  step = min(size.x / steps_across, size.y / 3.964)
  pixel = Fit { middle: place(middle, 0.0), step, size }.pixel(place(q, r))
  (pixel.x, pixel.y)
}
