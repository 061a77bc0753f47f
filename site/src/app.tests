import test_tabs { BrowserTab, css, open_tab }
import ./player {
  bench_label, click_in_window, drag_on, go_to_chamber, grow_shape, open_laptop, text_of,
}

with test_tabs

test "a newcomer is told what to do, until they've done it" {
  tab = open_tab("/")
  expect tab.is_visible(css(".nudge")) and tab.is_visible(css("#preview p"))
  grow_shape(tab, "Line")
  tab.click("Hint")
  expect not tab.is_visible(css(".nudge")) and not tab.is_visible(css("#preview p"))
}

test "the example in README.md runs as shown" {
  set_time_limit(120s)
  tab = open_laptop()
  grow_shape(tab, "Line")
  expect text_of(tab, "#caption") == "1 stroke grew into 125 visible lines."
  click_in_window(tab, 0.0, 0.0)
  expect text_of(tab, "#reading") == "Now click its other end."
  click_in_window(tab, 27.0, 0.0)
  expect text_of(tab, "#reading") == "27 steps east, the length of a seed’s stroke."

  drag_on(tab, :bench, [(0, 0), (3, 0)])
  tab.click("Try the lock")
  expect tab.is_visible("The ice seed grows differently.")
  tab.click(css("#verdict button", text: "Show where"))
  expect text_of(tab, "#caption")
    == "Yours has 98 missing (bright), 0 miscolored (beads) and 0 extra (dashed)."

  for end in [(2, 1), (3, -1)] { drag_on(tab, :bench, [(2, 0), end]) }
  expect text_of(tab, "#caption") == "Your recipe grows exactly this crystal."
  tab.click("Try the lock")
  expect tab.is_visible("Chamber 1 is open")
  expect text_of(tab, "#score") == "1 seed grown · 2 tries at the lock · 0 hints"
}

test "the help opens and closes" {
  tab = open_tab("/")
  tab.click("How to play")
  expect tab.is_visible("Once: the pattern")
  expect tab.has_text(css(".help"), "Ctrl+Z undoes and Ctrl+Shift+Z redoes")
  expect tab.has_text(css(".help"), "The Yours lens shows generation 1, 2 or 3")
  expect tab.has_text(css(".help"), "switch from Measure to Follow and click a line")
  expect tab.has_text(css(".help"), "“Take off the shelf” clears away the tile")
  tab.click("Close")
  expect not tab.is_visible("Once: the pattern")
}

test "clicking at random never breaks the page" {
  set_time_limit(120s)
  open_tab("/").run_random_steps(80)
}

test "the game can still be played when nothing can be saved" {
  tab = open_tab("/")
  tab.set_storage_full(true)
  grow_shape(tab, "Line")
  player.draw_fern(tab)
  tab.press_in("Try the lock", "enter")
  expect tab.is_visible("Chamber 1 is open")
}

// What is drawn on both pads and kept on the shelf.
fn handiwork(tab: BrowserTab) -> List<Text> {
  [tab.name_of(css(".pad-seed")), bench_label(tab), "{tab.count(css(".shelf button"))} crystals"]
}

test "whatever the player has made is there when they come back" {
  set_time_limit(120s)
  tab = open_tab("/")
  grow_shape(tab, "Line")
  drag_on(tab, :bench, [(0, 0), (2, 0)])
  match each("a drag", "a shape", "clearing") {
    "a drag" => drag_on(tab, :seed, [(0, 0), (0, 2)])
    "a shape" => tab.click("Ring")
    else => tab.click("Clear the seed")
  }

  made = handiwork(tab)
  for number in [2, 1] { go_to_chamber(tab, number) }
  expect handiwork(tab) == made
  tab.reload()
  expect handiwork(tab) == made
}
