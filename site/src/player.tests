// The things that a player does, for the page tests.
import test_tabs { BrowserTab, css }

pub fn text_of(tab: BrowserTab, selector: Str) -> Text { tab.texts(css(selector)).join(" | ") }

pub fn grow_shape(tab: BrowserTab, shape: Str) {
  tab.click(shape)
  tab.click("Grow")
}
