// Which of the saved games a tab still has open. Each of those has a mark in local storage, which
// is taken off only when its tab is known to have closed.
import browser

const mark_prefix = "open/"

// This has no date, so it lasts until the browser quits.
const cookie = "cross-it-off=open"

// Every mark is different, so a tab can tell when another has put its own there. This gives the
// mark that's there now, which is the old one if the browser won't save.
pub fn mark(game: Str) -> Text? {
  _ = Storage.set(:local, mark_prefix + game, random_digits())
  mark_on(game)
}

pub fn mark_on(game: Str) -> Text? { Storage.get(:local, mark_prefix + game) }

pub fn unmark(game: Str) { _ = Storage.set(:local, mark_prefix + game, none) }

// No other tab will pick the same.
pub fn random_digits() -> Text { Random.below(1_000_000_000).zero_pad(9) }

// A browser that quits or crashes closes its tabs without telling them.
pub fn unmark_all_after_a_restart() {
  if has_cookie() { return }
  document.cookie = "{cookie}; path=/; SameSite=Lax"

  // Where cookies are refused, a missing one says nothing.
  if not has_cookie() { return }
  for key in Storage.keys(:local) {
    if key.strip_prefix(mark_prefix) is some(game) { unmark(game) }
  }
}

fn has_cookie() -> Bool { document.cookie.contains(cookie) }

// This is a port because the simulated browser doesn't have the event.
pub port Navigations {
  // Ends as the tab reloads or goes to another page, just before this one is hidden.
  wait_for_next() within forever
}

pub data BrowserNavigations {}

pub BrowserNavigations is Navigations {
  fn wait_for_next(self) -> Navigations.wait_for_next {
    await Window.wait_for(["pageswap"])
    :ok
  }
}

var is_navigating = false

task hear_navigations {
  while await Navigations.wait_for_next() is :ok {
    @is_navigating = true
    await Window.wait_for(["pageshow"])
    @is_navigating = false
  }
}

// Whether the page is being hidden because its tab is closing. An older browser can't say.
pub fn is_tab_closing() -> Bool { window.supports("PageSwapEvent") and not @is_navigating }
