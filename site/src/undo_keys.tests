import random
import test_tabs { BrowserTab, css, open_tab }
import ./player {
  bench_label, click_in_window, drag_on, grow_shape, open_device, seed_label, text_of, three_steps,
}
import ./recipes { Recipe }
import ./strokes { Stroke }

with test_tabs

// Whether the seed and the ice pattern have these many strokes.
fn has_strokes(tab: BrowserTab, seed: Int, pattern: Int) -> Bool {
  seed_label(tab) == "The seed, with {seed.with_noun("stroke", "strokes")}"
    and bench_label(tab) == "The ice pattern, with {pattern.with_noun("stroke", "strokes")}"
}

test "the keys still reach the workbench after Compare or a measurement, and stop there" {
  set_time_limit(120s)
  tab = open_tab("/")
  grow_shape(tab, "Line")
  drag_on(tab, :bench, [(0, 0), (3, 0)])
  drag_on(tab, :bench, [(2, 0), (2, 1)])
  tab.click("Compare")
  tab.press("ctrl+z")
  expect has_strokes(tab, 1, 3)

  for q in [0.0, 3.0] { click_in_window(tab, q, 0.0) }
  for _ in 0..3 { tab.press("ctrl+z") }
  expect has_strokes(tab, 1, 0)
  expect text_of(tab, "#reading") == three_steps
  tab.press("ctrl+shift+z")
  expect has_strokes(tab, 1, 3)
}

test "the keys reach the seed if it was changed last, but not through a dialog or the workbench" {
  set_time_limit(120s)
  tab = open_tab("/")
  drag_on(tab, :bench, [(0, 0), (3, 0)])
  for button in ["Ring", "Motifs"] { tab.click(button) }
  tab.press("ctrl+z")
  expect has_strokes(tab, 0, 3)
  tab.press("ctrl+shift+z")
  expect has_strokes(tab, 6, 3)

  tab.click("Chambers")
  for target in [css("#chamber-number"), "Close"] { tab.press_in(target, "ctrl+z") }
  tab.click("Close")
  expect has_strokes(tab, 6, 3)
  tab.press_in(css(".pad-bench"), "ctrl+z")
  expect has_strokes(tab, 6, 0)
}

// A plain model of one pad's steps: all that it has held, and which of those it holds now.
data Versions<T> { all: List<T>, now: Int = 0 }

fn Versions.add<T>(edit self, take version: T) {
  from version

  @all.truncate(@now + 1)
  @all.push(version)
  @now += 1
}

fn Versions.go<T>(edit self, steps: Int) -> Bool {
  if not 0 <= @now + steps < @all.size { return false }
  @now += steps
  true
}

// Everywhere that the focus can be, with a button to click first or an element to focus.
table Place   | panel: Str | clicked: Str | focused: Str {
  seed_pad    | "seed"     | ""           | ".pad-seed"
  seed_button | "seed"     | ""           | ".shapes button:first-child"
  seed_title  | "seed"     | "#seed h2"   | ""
  bench_pad   | "bench"    | ""           | ".pad-bench"
  bench_title | "bench"    | "#bench h2"  | ""
  lens        | ""         | ""           | ".lenses button:first-child"
  glass       | ""         | ""           | ".glass"
  shelf       | ""         | ""           | ".shelf button:first-child"
  masthead    | ""         | "h1"         | ""
}

test "wherever the focus is, the keys and the buttons move just the right pad by just one step" {
  set_time_limit(240s)
  var rng = random.new(each(1, 2))
  var seeds = Versions<List<Stroke>> { all: [[]] }, drafts = Versions { all: [Recipe {}] }
  var last_changed = "", grown = List<List<Stroke>>()
  tab = open_tab("/")
  player.go_to_chamber(tab, 3)
  player.pick_pen(tab, :seed, "Rose")

  for round in 0..Place.all.size * 6 {
    (panel, steps) = (["seed", "bench"][rng.below(2)], [-1, -1, 1][rng.below(3)])
    (q, r) = (rng.below(2), rng.below(3) - 1)
    verb = if steps < 0 { "Undo" } else { "Redo" }
    button = if panel == "seed" { "{verb} the seed" } else { "{verb}" }
    match rng.below(6) {
      0 => drag_on(tab, :seed, [(q - 1, r), (q, r)])
      1 => tab.click(["Ring", "Line", "Edit this seed"][rng.below(3)])
      2 => drag_on(tab, :bench, [(q, r), (q + 2, r)])
      3 => tab.click("Hint")
      4 if tab.is_enabled("Grow") => {
        tab.click("Grow")
        grown = player.saved_notebook(tab, 3).seeds
      }
      else => if tab.is_enabled(button) {
        tab.click(button)
        expect if panel == "seed" { seeds.go(steps) } else { drafts.go(steps) }
        last_changed = panel
      }
    }

    // Whatever that has left on a pad is a step, unless the pad had it already.
    before = player.saved_notebook(tab, 3)
    if Set.of(before.seed_sketch) != Set.of(seeds.all[seeds.now]) {
      seeds.add(before.seed_sketch)
      last_changed = "seed"
    }

    if before.draft != drafts.all[drafts.now] {
      drafts.add(before.draft)
      last_changed = "bench"
    }

    place = Place.all[round % Place.all.size]
    if place.clicked != "" { tab.click(css(place.clicked)) } else { tab.focus(css(place.focused)) }
    for _ in 0..=rng.below(2) {
      is_undo = rng.below(2) == 0
      tab.press(if is_undo { "ctrl+z" } else { "ctrl+shift+z" })
      target: Text = if place.panel == "" { copy last_changed } else { place.panel }
      way = if is_undo { -1 } else { 1 }
      if target == "seed" and seeds.go(way) { last_changed = "seed" }
      if target == "bench" and drafts.go(way) { last_changed = "bench" }

      after = player.saved_notebook(tab, 3)
      expect after.seed_sketch == seeds.all[seeds.now] and after.draft == drafts.all[drafts.now]
      expect after.seeds == grown
    }

    expect text_of(tab, "#seed small") == "{seeds.all[seeds.now].size} of 12 strokes"
    expect tab.is_enabled("Undo the seed") == (seeds.now > 0)
    expect tab.is_enabled("Redo the seed") == (seeds.now < seeds.all.size - 1)
    expect tab.is_enabled("Undo") == (drafts.now > 0)
    expect tab.is_enabled("Redo") == (drafts.now < drafts.all.size - 1)
  }
}

test "the keys change neither pad while a dialog or the blizzard is showing" {
  set_time_limit(120s)
  tab = open_tab("/")
  tab.set_frame_rate(2)
  player.draw_fern(tab)
  for button in ["Try the lock", "Stay here", "Ring", "Line", "Undo the seed"] { tab.click(button) }
  made = player.saved_notebook(tab, 1)
  for (opener, last_control) in [
    ("Chambers", css("#chamber-number")),
    ("How to play", css("dialog button")),
    ("Blizzard", css("dialog .primary")),
  ] {
    tab.click(opener)
    tab.focus(last_control)

    // Tab leads out of a dialog after its last control, and then nothing has the focus.
    for key in ["ctrl+z", "ctrl+shift+z", "tab", "ctrl+z", "ctrl+shift+z"] {
      tab.press(key)
      expect player.saved_notebook(tab, 1) == made
    }

    tab.click(if opener == "Blizzard" { "Stay here" } else { "Close" })
  }

  tab.press("ctrl+z")
  expect has_strokes(tab, 0, 5)
}

test "the number field keeps its own undo" {
  tab = open_tab("/")
  tab.click("Chambers")
  tab.press_in(css("#chamber-number"), "7")
  expect tab.value(css("#chamber-number")) == "7"
  tab.press("ctrl+z")
  expect tab.value(css("#chamber-number")) == ""
}

test "the keys still work once the button that had the focus is disabled or gone" {
  tab = open_tab("/")
  for button in ["Hint", "Ring", "Clear the seed"] { tab.click(button) }
  tab.press("ctrl+z")
  expect has_strokes(tab, 6, 1)
  tab.press_in("The chamber’s window", "enter")
  tab.click("Put away")
  tab.press("ctrl+z")
  expect has_strokes(tab, 0, 1)
}

test "the keys follow a finger from one pad to the other" {
  tab = open_device(has_touch: true)
  tab.tap("Ring")
  drag_on(tab, :bench, [(0, 0), (3, 0)], hand: :finger)
  expect has_strokes(tab, 6, 3)
  tab.press("ctrl+z")
  expect has_strokes(tab, 6, 0)
}
