// What the tests of saved games look for.
import test_tabs { BrowserTab, css, open_tab }

pub fn is_back_at(tab: BrowserTab, time: Str) -> Bool {
  tab.texts(css("time, .paused")) == [time, "Your evening is back, paused at {time}."]
}

// All that's shown of the evening, apart from the controls and the notice of a pause.
pub fn scene(tab: BrowserTab) -> List<Text> {
  tab.texts(css(".clock, .till, .chalkboard, .crossed, .wall, .floor, .shelves"))
}

pub fn reload_and_expect_no_change(tab: BrowserTab) {
  before = tab.texts(css("header, main"))
  tab.reload()
  expect tab.texts(css("header, main")) == before
}

// This looks in a new tab too.
pub fn reload_and_expect_no_week(tab: BrowserTab) {
  tab.reload()
  for opened in [tab, open_tab("/")] { expect opened.is_visible("Run the week") }
}
