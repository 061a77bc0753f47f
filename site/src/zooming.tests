// Zooming in, and coming back to the window's first size.
import test_tabs { BrowserTab, css }
import ./crystals { finished }
import ./plane { Vector }
import ./recipes { Recipe }
import ./strokes { Stroke }
import ./player { press_along, text_of }
import ./chambers
import ./studies

with test_tabs

// Grows the first chamber's line, and draws a pattern whose crystal is much larger.
fn outgrown_fern() -> BrowserTab {
  tab = player.open_laptop()
  player.grow_shape(tab, "Line")
  player.drag_on(tab, :bench, [(0, 0), (0, 2), (2, 2), (4, 0)])
  tab
}

fn turn_wheel(tab: BrowserTab, notches: Int, delta: F64) {
  for _ in 0..notches { tab.scroll_by(css("#ruler"), 0.0, delta) }
}

fn can_zoom_out(tab: BrowserTab) -> List<Bool> {
  ["Zoom out", "Show all"].map(button => tab.is_enabled(button))
}

// What the ruler says after a drag along the fern's first motif, or nothing if it isn't laid.
fn reading_of_drag(tab: BrowserTab) -> Text {
  press_along(tab, :mouse, [(379.0, 305.0), (436.0, 305.0)])
  if not tab.is_visible("Put away") { return "" }
  reading = text_of(tab, "#reading")
  tab.click("Put away")
  reading
}

const three_steps = "3 steps east, the length of the smallest motif."

test "after five notches in and five out, a drag measures and Compare shows every extra line" {
  set_time_limit(120s)
  tab = outgrown_fern()
  turn_wheel(tab, 5, -100.0)
  turn_wheel(tab, 4, 100.0)
  expect can_zoom_out(tab) == [true, true] and reading_of_drag(tab) == ""
  turn_wheel(tab, 1, 100.0)
  expect can_zoom_out(tab) == [false, false] and reading_of_drag(tab) == three_steps

  tab.click("Compare")
  seed = [Stroke(0, 0, :east, :ice)]
  wanted = finished(chambers.generate(1).secret, seed)
  grown = finished(player.saved_notebook(tab, 1).draft, seed)
  extra = studies.difference(wanted, grown).extra
  expect extra.size == 216
  var both = copy wanted
  for edge, color in grown { both[edge] = color }

  box = tab.bounding_box(css("#crystal"))
  fit = player.Fit(both, Vector { x: box.width, y: box.height })
  for edge, _ in extra {
    expect [0.5, 0.3, 0.7, 0.4, 0.6].any(share => {
      pixel = fit.pixel(player.along(edge, share))
      color = tab.color_at(css("#crystal"), pixel.x, pixel.y)
      color.r > 240 and color.a > 30
    })
  }
}
