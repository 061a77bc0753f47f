import test_tabs { open_tab }
import ./canvases { bright_lines }
import ./chambers
import ./player { drag_on, pick_pen }
import ./samples { peak }
import ./shapes { Shape }

with test_tabs

test "the shelf, the preview and a door each grow their own seed by their own recipe" {
  set_time_limit(120s)
  tab = open_tab("/")

  // It takes a sharp screen for a thumbnail's lines to fill a whole pixel.
  tab.resize(1280, 800, pixel_ratio: 3.0)
  player.go_to_chamber(tab, 7)
  pick_pen(tab, :seed, "Rose")
  player.grow_shape(tab, "Line")
  for color in ["Ice", "Rose"] {
    tab.click(color)
    pick_pen(tab, :bench, color)
    drag_on(tab, :bench, [(0, 0), (1, 0), (1, 1), (2, 0), (3, 0)])
  }

  shelved = crystals.finished(chambers.generate(7).secret, Shape.line.seed(:rose))
  expect bright_lines(tab, "[aria-label='Crystal 1'] > canvas", shelved) == shelved
  preview = crystals.finished(Recipe { rose: peak(:rose) }, Shape.line.seed(:rose))
  expect bright_lines(tab, "#preview canvas", preview) == preview

  tab.click("Chambers")
  sample = crystals.finished(Recipe { ice: peak(:ice) }, Shape.star.seed(:ice))
  expect bright_lines(tab, ".door:nth-child(2) canvas", sample) == sample
}
