// Gives each tab an id of its own, which every page in the tab's history shares.
//
// The id is in session storage, so a duplicate of a tab begins with the same one, just as a
// reloaded page does. To tell those apart, each page leaves a greeting under its id as it arrives.
// If an earlier page is still there to answer, the later one is a duplicate, and takes a new id.
import browser
import ./browser_storage { local_keys, new_id, remove, store }
import ./departures

const id_key = "tab"
const greeting_prefix = "open/greeting/"

pub var id = ""

// This is what the page last wrote under its tab's greeting key, or none while it's away.
var greeting: Text? = none

// Whether the game has been in this tab before.
pub type Visit = first | later

// Takes up the tab's id, or picks one.
pub fn arrive() -> Visit {
  earlier_id = if @id.is_empty() { Storage.get(:session, id_key) } else { @id }
  go_by(earlier_id else new_id())
  if earlier_id is not none { return :later }

  // Full storage may have refused an earlier id too, but the browser can say how the page was
  // reached.
  can_store = Storage.get(:session, id_key) is not none
  if can_store or was_reached_by_address() { :first } else { :later }
}

// This is false after a reload, Back or Forward.
fn was_reached_by_address() -> Bool {
  entry = window.performance.get_entries_by_type("navigation").first()
  entry?.as<PerformanceNavigationTiming>()?.type == :navigate
}

pub fn leave() {
  // There may be room for this by now, if there wasn't before.
  store(:session, id_key, @id)
  @greeting = none
}

// This is true for both a tab and its duplicate, when each hears the other.
pub fn hear_a_duplicate() -> Bool {
  own = @greeting else return false
  heard = Storage.get(:local, greeting_key()) else return false
  if heard == own or departures.is_navigating { return false }
  if heard == answer_to(own) { go_by(new_id()) } else { greet(answer_to(heard)) }
  true
}

pub fn forget_this_tab() { remove(:local, greeting_key()) }

pub fn forget_every_tab() {
  for key in local_keys(greeting_prefix) { remove(:local, key) }
}

fn go_by(id: Str) {
  @id = id
  store(:session, id_key, id)
  greet(new_id())
}

fn greet(words: Str) {
  @greeting = words
  store(:local, greeting_key(), words)
}

fn answer_to(words: Str) -> Text { "{words} is a duplicate" }

fn greeting_key() -> Text { greeting_prefix + @id }
