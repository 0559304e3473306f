// The tab's own copy of its game, which is in session storage, and a note of that copy's name,
// which is in local storage until the tab is known to have closed.
//
// The note tells other tabs that the game is open. It also shows when the copy is out of date:
// after Back or Forward, Chromium can give a page the session storage that it had before the tab
// went to another site.
import browser
import page
import ./closing

const text_key = "evening"
const name_key = "name"
const id_key = "tab"
const no_evening = "none"

const open_prefix = "open/"
const note_prefix = "{open_prefix}tab/"
const greeting_prefix = "{open_prefix}greeting/"

// Every page in the tab's history has the same.
var id = ""

// This is what the page last wrote under its tab's greeting key, or none while it's away.
var greeting: Text? = none

// `lasting` names a lasting copy, for when the tab's own is out of date.
pub type Own = new_tab | no_game | text(Text) | lasting(Text)

// Gives what the tab was last playing.
pub fn arrive() -> Own {
  if closing.notice_a_restart() {
    for key in local_keys(open_prefix) { _ = Storage.set(:local, key, none) }
  }

  earlier_id = if @id.is_empty() { Storage.get(:session, id_key) } else { @id }
  go_by(earlier_id else new_id())
  text = Storage.get(:session, text_key)
  if Storage.get(:local, note_key()) is some(latest)
      and (text is none or Storage.get(:session, name_key) != latest) {
    return if latest == no_evening { :no_game } else { :lasting(latest) }
  }

  if text is some(own) and own != no_evening { return :text(own) }

  // A save that was refused leaves nothing, so it's the id that shows a tab not to be new. If that
  // was refused too, the browser can still say how the page was reached.
  has_id = Storage.get(:session, id_key) is not none
  is_new = text is none and earlier_id is none and (has_id or was_reached_by_address())
  if is_new { :new_tab } else { :no_game }
}

// This is false after a reload, Back or Forward.
fn was_reached_by_address() -> Bool {
  entry = window.performance.get_entries_by_type("navigation").first()
  entry?.as<PerformanceNavigationTiming>()?.type == :navigate
}

fn go_by(id: Str) {
  @id = id
  store(:session, id_key, id)
  greet(new_id())
}

fn greet(words: Str) {
  @greeting = words
  store(:local, greeting_key(), words)
}

// A duplicate of a tab begins with the same id, just as a reloaded page does. So every page leaves
// a greeting as it arrives, and takes a new id if an earlier page is still there to answer. This is
// true for each of the two, when it hears the other.
pub fn hear_a_duplicate() -> Bool {
  own = @greeting else return false
  heard = Storage.get(:local, greeting_key()) else return false
  if heard == own or closing.is_navigating { return false }
  if heard == answer_to(own) { go_by(new_id()) } else { greet(answer_to(heard)) }
  true
}

fn answer_to(words: Str) -> Text { "{words} is a duplicate" }

pub fn keep(name: Str, text: Str) {
  store(:session, text_key, text)
  store(:session, name_key, name)
  store(:local, note_key(), name)
}

pub fn forget() { keep(no_evening, no_evening) }

pub fn leave() {
  // There may be room for this by now, if there wasn't before.
  store(:session, id_key, @id)
  @greeting = none
  if not closing.is_tab_closing() { return }
  for key in [note_key(), greeting_key()] { _ = Storage.set(:local, key, none) }
}

pub fn is_open_elsewhere(name: Str) -> Bool {
  local_keys(note_prefix).any(key => key != note_key() and Storage.get(:local, key) == name)
}

pub fn is_open_anywhere(name: Str) -> Bool {
  local_keys(note_prefix).any(key => Storage.get(:local, key) == name)
}

fn note_key() -> Text { note_prefix + @id }

fn greeting_key() -> Text { greeting_prefix + @id }

// No other tab will pick the same.
pub fn new_id() -> Text { Random.below(1_000_000_000).zero_pad(9) }

pub fn local_keys(prefix: Str) -> List<Text> {
  Storage.keys(:local).filter(key => key.starts_with(prefix))
}

// If the browser won't save, what it had goes too, or a reload would undo the moves since then.
pub fn store(area: page.StorageArea, key: Str, text: Str) {
  if Storage.get(area, key) == text { return }
  if not Storage.set(area, key, text) { _ = Storage.set(area, key, none) }
}
