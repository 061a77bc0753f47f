// Opening the page on saved work that can't be read in full.
import json
import random
import test_tabs { BrowserTab, css, open_tab, wait }
import ./chambers
import ./notebooks { Notebook }
import ./player { bench_label, go_to_chamber, grow_shape, text_of }
import ./samples { fern }

with test_tabs

const message = "Some of your saved work couldn't be read, and has started afresh."

test "a damaged save starts the game afresh" {
  tab = test_tabs.open_blank_tab()
  tab.store(:local, "chamber", "-4")
  tab.store(:local, "notebooks", `[[1,{"seeds":[[]],"is_open":true}]]`)
  tab.visit("/")
  expect text_of(tab, "hgroup h2") == "Chamber 1 · First Frost"
  expect tab.count(css(".shelf button")) == 1
}

// Works in chambers 1 and 2, spoils what was saved for 2, and opens the page again there.
fn with_second_notebook_damaged() -> BrowserTab {
  tab = open_tab("/")
  grow_shape(tab, "Line")
  go_to_chamber(tab, 2)
  tab.click("Hint")
  saved = tab.stored(:local, "notebooks") else panic("nothing was saved")
  tab.store(:local, "notebooks", saved.replace(`"hint_count":1`, `"hint_count":-1`))
  tab.reload()
  tab
}

test "damage to one chamber's notebook doesn't cost the player the others" {
  tab = with_second_notebook_damaged()
  expect bench_label(tab) == "The ice pattern, with 0 strokes"

  tab.click("Hint")
  go_to_chamber(tab, 1)
  tab.reload()
  expect tab.count(css(".shelf button")) == 2
}

test "whatever is wrong with a notebook, the others are kept whole, and so is a copy of its text" {
  set_time_limit(120s)
  (place, damaged) = (
    each(0, 2),
    each(
      `[5,{"seeds":[[]]}]`,
      `[5,{"draft":{"ice":[{"start":{"q":9,"r":0},"direction":"east","color":"ice"}]}}]`,
      `[5,{"seeds":[[{"start":{"q":0,"r":0},"direction":"east","color":"jade"}]]}]`,
      `[1000,{}]`,
      `null`,
    ),
  )

  var notebook = Notebook()
  notebook.shelve(fern()[..2])
  notebook.sketch(:ice, fern())
  notebook.try_lock(chambers.generate(1))
  sound = [1, 12].map(number => json.encode((number, notebook)))
  entries = sound[..place] + [damaged] + sound[place..]

  tab = test_tabs.open_blank_tab()
  tab.store(:local, "notebooks", "[{entries.join(",")}]")
  tab.store(:local, "chamber", "2")
  tab.visit("/")
  tab.click("Hint")
  saved = tab.stored(:local, "notebooks") else panic("nothing was saved")
  expect sound.all(entry => saved.contains(entry))
  expect tab.stored_keys(:local).any(key => (tab.stored(:local, key) else "").contains(damaged))
}

test "the player is told of a damaged notebook, and can play on" {
  set_time_limit(120s)
  tab = with_second_notebook_damaged()
  expect tab.is_visible(message)
  wait(1m)
  go_to_chamber(tab, 1)
  expect tab.is_visible(message) and tab.count(css(".shelf button")) == 2

  go_to_chamber(tab, 2)
  tab.click("Hint")
  expect tab.is_visible(message)
  tab.reload()
  expect not tab.is_visible(message)
}

const stroke = `{"start":{"q":0,"r":0},"direction":"east","color":"ice"}`

// This is written out, so that it stays as the page saved it at the time.
const save_pieces: List<Text> = [
  `[[1,{"seeds":[[LINE]],"seed_sketch":[],"draft":{"ice":[LINE],"rose":[],"gold":[]},`,
  `"try_count":2,"hint_count":1,"is_open":false}],`,
  `[2,{"seeds":[],"seed_sketch":[],"draft":{"ice":[],"rose":[],"gold":[]},`,
  `"try_count":1,"hint_count":0,"is_open":true}]]`,
]

const sound_save = save_pieces.join("").replace("LINE", stroke)

fn is_told(tab: BrowserTab, saved: Str?) -> Bool {
  tab.store(:local, "notebooks", saved, is_heard: false)
  tab.reload()
  tab.is_visible(message)
}

test "there's no message on a first visit, or for a sound save of this version or the last" {
  set_time_limit(120s)
  tab = open_tab("/")
  expect not tab.is_visible(message) and not is_told(tab, "[]")
  tab.store(:local, "chamber", "-4")
  for saved in [sound_save, sound_save.replace(`"seed_sketch":[],`, "")] {
    expect not is_told(tab, saved) and tab.count(css(".shelf button")) == 2
    expect player.bench_label(tab) == "The ice pattern, with 1 stroke"
  }
}

test "whatever keeps a part of the save from being read, the player is told" {
  set_time_limit(240s)
  tab = open_tab("/")
  for saved in ["", "snow", "null", `{}`] { expect is_told(tab, saved) }
  for (part, damaged) in [
    (`[2,`, `[1,`),
    (`[2,`, `[1000,`),
    (`"q":0`, `"q":9`),
    (`"seeds":[]`, `"seeds":[[]]`),
    (`"seeds":[]`, `"seeds":null`),
    (`"seeds"`, `"seedz"`),
  ] {
    expect is_told(tab, sound_save.replace(part, damaged))
  }

  var rng = random.new(1)
  for _ in 0..8 {
    at = rng.below(sound_save.size)
    expect is_told(tab, sound_save[..at])
    expect is_told(tab, "{sound_save[..at]}#{sound_save[at + 1..]}")
  }
}

test "the message fits a phone and covers nothing, and stays away once it's dismissed" {
  tab = open_tab("/")
  tab.resize(360, 740)
  expect is_told(tab, "snow") and not tab.overflows_horizontally(css("html"))
  box = tab.bounding_box(css("#damage"))
  expect not tab.bounding_boxes(css(".masthead, main")).any(part => part.overlaps(box))
  tab.click("Dismiss")
  go_to_chamber(tab, 2)
  expect not tab.is_visible(message)
}
