import test_tabs { BrowserTab, css, open_tab }
import ./player { bench_label, drag_on, grow_shape, pin_on_fern, seed_label, text_of }

with test_tabs

// Whether the seed and the ice pattern have these many strokes.
fn has_strokes(tab: BrowserTab, seed: Int, pattern: Int) -> Bool {
  seed_label(tab) == "The seed, with {seed.with_noun("stroke", "strokes")}"
    and bench_label(tab) == "The ice pattern, with {pattern.with_noun("stroke", "strokes")}"
}

test "the keys still reach the workbench after Compare or a measurement, and stop there" {
  set_time_limit(120s)
  tab = open_tab("/")
  grow_shape(tab, "Line")
  drag_on(tab, :bench, [(0, 0), (3, 0)])
  drag_on(tab, :bench, [(2, 0), (2, 1)])
  tab.click("Compare")
  tab.press("ctrl+z")
  expect has_strokes(tab, 1, 3)

  for q in [0.0, 3.0] { pin_on_fern(tab, q, 0.0) }
  for _ in 0..3 { tab.press("ctrl+z") }
  expect has_strokes(tab, 1, 0)
  expect text_of(tab, "#reading") == "3 steps east, the length of the smallest motif."
  tab.press("ctrl+shift+z")
  expect has_strokes(tab, 1, 3)
}

test "the keys reach the seed if it was changed last, but not through a dialog or the workbench" {
  set_time_limit(120s)
  tab = open_tab("/")
  drag_on(tab, :bench, [(0, 0), (3, 0)])
  for button in ["Ring", "Motifs"] { tab.click(button) }
  tab.press("ctrl+z")
  expect has_strokes(tab, 0, 3)
  tab.press("ctrl+shift+z")
  expect has_strokes(tab, 6, 3)

  tab.click("Chambers")
  for target in [css("#chamber-number"), "Close"] { tab.press_in(target, "ctrl+z") }
  tab.click("Close")
  expect has_strokes(tab, 6, 3)
  tab.press_in(css(".pad-bench"), "ctrl+z")
  expect has_strokes(tab, 6, 0)
}
