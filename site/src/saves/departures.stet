// How the page learns that a tab has gone for good, and not just to another page.
import browser

// This has no date, so it lasts until the browser quits.
const cookie = "cross-it-off=open"

// A browser that quits closes its tabs without telling them. This is true for the first caller
// after that.
pub fn notice_a_restart() -> Bool {
  if has_cookie() { return false }
  document.cookie = "{cookie}; path=/; SameSite=Lax"

  // Where cookies are refused, a missing one says nothing.
  has_cookie()
}

fn has_cookie() -> Bool { document.cookie.contains(cookie) }

// This is a port because the simulated browser doesn't have the event.
pub port Navigations {
  // Ends as the tab reloads or goes to another page, just before this one is hidden.
  wait_for_next() within forever
}

pub data BrowserNavigations {}

pub BrowserNavigations is Navigations {
  fn wait_for_next(self) -> Navigations.wait_for_next {
    await Window.wait_for(["pageswap"])
    :ok
  }
}

pub var is_navigating = false

task hear_navigations {
  while await Navigations.wait_for_next() is :ok {
    @is_navigating = true
    await Window.wait_for(["pageshow"])
    @is_navigating = false
  }
}

// Whether the page is being hidden because its tab is going for good. An older browser can't say.
pub fn is_tab_going() -> Bool { window.supports("PageSwapEvent") and not @is_navigating }
