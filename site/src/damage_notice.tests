import random
import test_tabs { BrowserTab, css, open_tab, wait }
import ./player { go_to_chamber, grow_shape }

with test_tabs

const message = "Some of your saved work couldn't be read, and has started afresh."

test "the player is told of a damaged notebook, and can play on" {
  set_time_limit(120s)
  tab = open_tab("/")
  grow_shape(tab, "Line")
  go_to_chamber(tab, 2)
  tab.click("Hint")
  saved = tab.stored(:local, "notebooks") else panic("nothing was saved")
  tab.store(:local, "notebooks", saved.replace(`"hint_count":1`, `"hint_count":-1`))
  tab.reload()
  expect tab.is_visible(message)
  wait(1m)
  go_to_chamber(tab, 1)
  expect tab.is_visible(message) and tab.count(css(".shelf button")) == 2

  go_to_chamber(tab, 2)
  tab.click("Hint")
  expect tab.is_visible(message)
  tab.reload()
  expect not tab.is_visible(message)
}

const stroke = `{"start":{"q":0,"r":0},"direction":"east","color":"ice"}`

// This is written out, so that it stays as the page saved it at the time.
const save_pieces: List<Text> = [
  `[[1,{"seeds":[[LINE]],"seed_sketch":[],"draft":{"ice":[LINE],"rose":[],"gold":[]},`,
  `"try_count":2,"hint_count":1,"is_open":false}],`,
  `[2,{"seeds":[],"seed_sketch":[],"draft":{"ice":[],"rose":[],"gold":[]},`,
  `"try_count":1,"hint_count":0,"is_open":true}]]`,
]

const sound_save = save_pieces.join("").replace("LINE", stroke)

fn is_told(tab: BrowserTab, saved: Str?) -> Bool {
  tab.store(:local, "notebooks", saved, is_heard: false)
  tab.reload()
  tab.is_visible(message)
}

test "there's no message on a first visit, or for a sound save of this version or the last" {
  set_time_limit(120s)
  tab = open_tab("/")
  expect not tab.is_visible(message) and not is_told(tab, "[]")
  tab.store(:local, "chamber", "-4")
  for saved in [sound_save, sound_save.replace(`"seed_sketch":[],`, "")] {
    expect not is_told(tab, saved) and tab.count(css(".shelf button")) == 2
    expect player.bench_label(tab) == "The ice pattern, with 1 stroke"
  }
}

test "whatever keeps a part of the save from being read, the player is told" {
  set_time_limit(240s)
  tab = open_tab("/")
  for saved in ["", "snow", "null", `{}`] { expect is_told(tab, saved) }
  for (part, damaged) in [
    (`[2,`, `[1,`),
    (`[2,`, `[1000,`),
    (`"q":0`, `"q":9`),
    (`"seeds":[]`, `"seeds":[[]]`),
    (`"seeds":[]`, `"seeds":null`),
    (`"seeds"`, `"seedz"`),
  ] {
    expect is_told(tab, sound_save.replace(part, damaged))
  }

  var rng = random.new(1)
  for _ in 0..8 {
    at = rng.below(sound_save.size)
    expect is_told(tab, sound_save[..at])
    expect is_told(tab, "{sound_save[..at]}#{sound_save[at + 1..]}")
  }
}

test "the message fits a phone and covers nothing, and stays away once it's dismissed" {
  tab = open_tab("/")
  tab.resize(360, 740)
  expect is_told(tab, "snow") and not tab.overflows_horizontally(css("html"))
  box = tab.bounding_box(css("#damage"))
  expect not tab.bounding_boxes(css(".masthead, main")).any(part => part.overlaps(box))
  tab.click("Dismiss")
  go_to_chamber(tab, 2)
  expect not tab.is_visible(message)
}
