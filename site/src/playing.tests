// Steps that the page tests share.
import test_tabs { BrowserTab, open_tab, wait }

pub fn open_for_tuesday() -> BrowserTab {
  tab = open_tab("/")
  tab.click("Open the doors")
  tab
}

// Waits for so many of the evening's minutes, at the steady pace.
pub fn wait_minutes(minutes: Int) { wait(1500ms * minutes) }
