// Pressing twice on something that closes a dialog.
import test_tabs { BrowserTab, css, wait }
import ./player { click_at, go_to_chamber, press_along, saved_notebook, seed_label, text_of }
import ./strokes { Stroke }
import ./chambers

with test_tabs

// Draws chamber 5's secret, and then clicks twice on its door, where that lies over the workbench.
fn backdraft_clicked_twice(pause: Duration) -> BrowserTab {
  tab = player.open_laptop()
  go_to_chamber(tab, 5)
  for _ in 0..5 { tab.click("Hint") }
  go_to_chamber(tab, 1)
  tab.click("Chambers")
  click_at(tab, 1108.0, 258.0)
  wait(pause)
  click_at(tab, 1108.0, 258.0)
  expect text_of(tab, "hgroup h2") == "Chamber 5 · Backdraft"
  tab
}

test "a double-click on a door leaves that chamber's recipe as it was" {
  tab = backdraft_clicked_twice(200ms)
  expect tab.is_disabled("Undo")
  tab.reload()
  tab.click("Try the lock")
  expect tab.is_visible("Chamber 5 is open")
}

test "a click that comes a second after the door's turns the arrow under it" {
  tab = backdraft_clicked_twice(1s)
  (secret, pattern) = (chambers.generate(5).secret.ice, saved_notebook(tab, 5).draft.ice)
  turned = secret.filter(stroke => not pattern.has(stroke))
  expect turned.map(stroke => stroke.edge()) == [Stroke(0, 0, :east, :ice).edge()]
  expect pattern.has(turned[0].reversed())
}

// Taps the third door on a phone, where it lies over the seed pad.
fn third_door_tapped() -> BrowserTab {
  tab = test_tabs.open_blank_tab()
  tab.add_touch_screen()
  tab.visit("/")
  tab.resize(360, 800)
  tab.tap("Chambers")
  press_along(tab, :finger, [(106.0, 342.0)])
  expect text_of(tab, "hgroup h2").starts_with("Chamber 3 ")
  wait(200ms)
  tab
}

test "a double tap on a door draws nothing on the seed pad" {
  tab = third_door_tapped()
  press_along(tab, :finger, [(106.0, 342.0)])
  expect seed_label(tab) == "The seed, with 0 strokes"
}

test "a drag that begins away from the tap on a door draws at once" {
  tab = third_door_tapped()
  pad = tab.bounding_box(player.canvas_of(:seed))
  dots = [1.0, 2.0].map(q => player.pixel_on(tab, :seed, q, 0.0))
  press_along(tab, :finger, dots.map(((x, y)) => (pad.x + x, pad.y + y)))
  expect seed_label(tab) == "The seed, with 1 stroke"
}
