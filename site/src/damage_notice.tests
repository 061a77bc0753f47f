import test_tabs { css, open_tab, wait }
import ./player { go_to_chamber, grow_shape }

with test_tabs

const message = "Some of your saved work couldn't be read, and has started afresh."

test "the player is told of a damaged notebook, and can play on" {
  set_time_limit(120s)
  tab = open_tab("/")
  grow_shape(tab, "Line")
  go_to_chamber(tab, 2)
  tab.click("Hint")
  saved = tab.stored(:local, "notebooks") else panic("nothing was saved")
  tab.store(:local, "notebooks", saved.replace(`"hint_count":1`, `"hint_count":-1`))
  tab.reload()
  expect tab.is_visible(message)
  wait(1m)
  go_to_chamber(tab, 1)
  expect tab.is_visible(message) and tab.count(css(".shelf button")) == 2

  go_to_chamber(tab, 2)
  tab.click("Hint")
  expect tab.is_visible(message)
  tab.reload()
  expect not tab.is_visible(message)
}
