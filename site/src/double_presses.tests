// Pressing twice on something that closes a dialog.
import test_tabs { BrowserTab, css, wait }
import ./player {
  Hand, click_at, drag_on, go_to_chamber, open_device, press_screen, saved_notebook, seed_label,
  text_of,
}
import ./strokes { Stroke }
import ./chambers

with test_tabs

// Draws chamber 5's secret, and then clicks twice on its door, where that lies over the workbench.
fn backdraft_clicked_twice(pause: Duration) -> BrowserTab {
  tab = player.open_laptop()
  go_to_chamber(tab, 5)
  for _ in 0..5 { tab.click("Hint") }
  go_to_chamber(tab, 1)
  tab.click("Chambers")
  click_at(tab, 1108.0, 258.0)
  wait(pause)
  click_at(tab, 1108.0, 258.0)
  expect text_of(tab, "hgroup h2") == "Chamber 5 · Backdraft"
  tab
}

test "a double-click on a door leaves that chamber's recipe as it was" {
  set_time_limit(120s)
  tab = backdraft_clicked_twice(200ms)
  expect tab.is_disabled("Undo")
  tab.reload()
  tab.click("Try the lock")
  expect tab.is_visible("Chamber 5 is open")
}

test "a click that comes a second after the door's turns the arrow under it" {
  set_time_limit(120s)
  tab = backdraft_clicked_twice(1s)
  (secret, pattern) = (chambers.generate(5).secret.ice, saved_notebook(tab, 5).draft.ice)
  turned = secret.filter(stroke => not pattern.has(stroke))
  expect turned.map(stroke => stroke.edge()) == [Stroke(0, 0, :east, :ice).edge()]
  expect pattern.has(turned[0].reversed())
}

// Taps the third door on a phone, where it lies over the seed pad.
fn third_door_tapped() -> BrowserTab {
  tab = open_device(has_touch: true)
  tab.resize(360, 800)
  tab.tap("Chambers")
  press_screen(tab, :finger, [(106.0, 342.0)])
  expect text_of(tab, "hgroup h2").starts_with("Chamber 3 ")
  wait(200ms)
  tab
}

test "a double tap on a door draws nothing on the seed pad" {
  tab = third_door_tapped()
  press_screen(tab, :finger, [(106.0, 342.0)])
  expect seed_label(tab) == "The seed, with 0 strokes"
}

test "a drag that begins away from the tap on a door draws at once" {
  tab = third_door_tapped()
  drag_on(tab, :seed, [(1, 0), (2, 0)], hand: :finger)
  expect seed_label(tab) == "The seed, with 1 stroke"
}

// The ways to close a dialog by a press. One with no button of its own is a press beside it.
table Exit | opener: Str   | target: Str {
  door     | "Chambers"    | ".door[aria-current=true]"
  go       | "Chambers"    | "dialog form button"
  doors_x  | "Chambers"    | "dialog header button"
  help_x   | "How to play" | "dialog header button"
  beside   | "How to play" | ""
  stay     | "Blizzard"    | ".plaque button:not(.primary)"
  next     | "Blizzard"    | ".plaque .primary"
}

fn middle_of(tab: BrowserTab, target: Str) -> (F64, F64) {
  box = tab.bounding_box(target)
  (box.x + box.width / 2.0, box.y + box.height / 2.0)
}

// Opens a dialog, and returns the pixel to press to leave it.
fn Exit.open(self, tab: BrowserTab) -> (F64, F64) {
  tab.click(@opener)
  if self == :beside { return (2.0, 300.0) }
  if self == :go { tab.type(css("#chamber-number"), "1") }
  tab.hover(css(@target))
  middle_of(tab, css(@target))
}

// What the page says, what's chosen, what has the focus, and what's saved.
fn state_of(tab: BrowserTab) -> List<Text> {
  tab.texts(css(".masthead, main, dialog, [aria-pressed=true], [aria-selected=true], :focus"))
    + [tab.stored(:local, "notebooks") else ""]
}

test "however a dialog is closed, two or three presses do just what one does" {
  set_time_limit(240s)
  (hand, width, height) = each((Hand.mouse, 1366, 650), (Hand.finger, 360, 800))
  tabs = ["once", "again"].map(name => test_tabs.open_tab("/", browser: name))
  for tab in tabs {
    tab.resize(width, height)
    tab.set_frame_rate(2)
    tab.set_reduced_motion(true)
    player.draw_fern(tab)
    for button in ["Try the lock", "Stay here"] { tab.click(button) }
  }

  for exit in Exit.all {
    wait(1s)
    pixels = tabs.map(tab => exit.open(tab))
    wait(1s)
    for i, tab in tabs { press_screen(tab, hand, [pixels[i]]) }
    expect tabs[0].count(css("dialog")) == 0
    for _ in 0..2 {
      wait(200ms)
      press_screen(tabs[1], hand, [pixels[1]])
      expect state_of(tabs[1]) == state_of(tabs[0])
    }
  }
}

test "only a press within half a second and 20 pixels of the closing one is dropped" {
  set_time_limit(240s)
  hand = each(Hand.mouse, :finger)
  tab = player.open_laptop()
  tab.set_frame_rate(1)
  go_to_chamber(tab, 9)

  // These lie beside the help. They're a place for a stroke, the Hint button and the Rose tab.
  (x, y) = each((1162.0, 259.0), (1058.0, 610.0), (1100.0, 127.0))
  for (pause, dx, dy, is_dropped) in [
    (0ms, 0.0, 0.0, true),
    (490ms, 0.0, 0.0, true),
    (510ms, 0.0, 0.0, false),
    (200ms, 20.0, 0.0, true),
    (200ms, 21.0, 0.0, false),
    (200ms, 14.0, -14.0, true),
    (200ms, 15.0, -15.0, false),
  ] {
    wait(1s)
    for button in ["Ice", "How to play"] { tab.click(button) }
    wait(1s)
    press_screen(tab, hand, [(x + dx, y + dy)])
    expect tab.count(css("dialog")) == 0
    before = (player.bench_label(tab), saved_notebook(tab, 9))
    wait(pause)
    press_screen(tab, hand, [(x, y)])
    expect ((player.bench_label(tab), saved_notebook(tab, 9)) == before) == is_dropped
  }
}

test "a second press that's dragged away draws nothing" {
  hand = each(Hand.mouse, :finger)
  tab = player.open_laptop()
  tab.click("How to play")
  wait(1s)
  press_screen(tab, hand, [(1135.0, 259.0)])
  press_screen(tab, hand, [(1135.0, 259.0), (1241.0, 259.0)])
  expect saved_notebook(tab, 1).draft.ice == []
  wait(1s)
  press_screen(tab, hand, [(1135.0, 259.0), (1241.0, 259.0)])
  expect saved_notebook(tab, 1).draft.ice.size == 2
}

test "a key works just after a double-click, and so does a click after a key has closed a dialog" {
  tab = player.open_laptop()
  tab.click("How to play")
  wait(1s)
  for _ in 0..2 { click_at(tab, 1162.0, 259.0) }
  tab.press_in("Hint", "enter")
  expect saved_notebook(tab, 1).hint_count == 1

  // This click is on the help itself, over the chamber's window.
  wait(1s)
  tab.click("How to play")
  wait(1s)
  click_at(tab, 600.0, 300.0)
  tab.press("escape")
  click_at(tab, 600.0, 300.0)
  expect text_of(tab, "#reading") == "Now click its other end."
}
