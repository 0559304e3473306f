// Keeps the evening or the week that's under way, and decides which game a tab gets.
//
// A game is saved twice. Its session save is for a reload, and its local save is for a new tab.
// Only the tab that has a game open may replace or remove its local save. A tab that takes up a
// game which is open in another makes a copy, which is a game of its own with a new id.
import ../rules/play { Play }
import ./browser_storage { new_id }
import ./departures
import ./local_saves
import ./open_games
import ./save_name { SaveName, next_name, no_game }
import ./saved_game { SavedGame }
import ./session_save
import ./tab_id

// This is the game that the page has open, as it was last saved.
var current: SavedGame? = none

// What this page should open on, if there's anything.
pub fn load() -> Play? {
  @current = none
  if departures.notice_a_restart() {
    tab_id.forget_every_tab()
    open_games.forget_every_tab()
  }

  is_new_tab = tab_id.arrive() == :first and session_save.is_missing()
  play = if is_new_tab { take_up_latest() } else { take_up(this_tabs_save()) }
  if play is none { open_no_game() }
  play
}

pub fn save(play: Play) {
  previous = own_name()
  name = next_name(local_saves.names(), previous?.game() else new_id())
  open_and_write(SavedGame(name, play))
  if previous is some(it) and it != name { local_saves.remove(it) }
}

pub fn forget() {
  if own_name() is some(name) { local_saves.remove(name) }
  open_no_game()
}

// After Back or Forward, Chromium can give a page the session storage that it had before the tab
// went to another site. So where that disagrees with the list of open games, the list is right.
fn this_tabs_save() -> SavedGame? {
  listed = open_games.in_this_tab() else return session_save.read()
  if session_save.is_named(listed) { return session_save.read() }
  if listed == no_game { none } else { local_saves.read(listed) }
}

fn take_up_latest() -> Play? {
  drop_abandoned_copies()
  for name in reverse local_saves.names() {
    found = local_saves.read(name)
    if found is some(saved) and is_redundant(saved) { continue }
    if take_up(found) is some(play) { return play }
    local_saves.remove(name)
  }

  none
}

fn take_up(found: SavedGame?) -> Play? {
  saved = try found
  play = try saved.resume()
  open_or_copy(saved)
  play
}

fn open_or_copy(saved: SavedGame) {
  if local_saves.names().has(saved.name) and not open_games.is_open_elsewhere(saved.name) {
    return open(saved)
  }

  open_and_write(SavedGame {
    ..saved,
    name: saved.name.for_copy(new_id()),
    original: if is_redundant(saved) { saved.original } else { saved.name.game() },
  })
}

// The tab is listed first, so that no other ever takes the game for one whose tab has gone.
fn open_and_write(saved: SavedGame) {
  open(saved)
  local_saves.write(saved)
}

fn open(saved: SavedGame) {
  @current = saved
  session_save.write(saved)
  open_games.list_this_tab(saved.name)
}

fn open_no_game() {
  @current = none
  session_save.write_no_game()
  open_games.list_this_tab(no_game)
}

// Two tabs that open at the same moment can both take up one game, and then neither owns it.
fn own_name() -> SaveName? {
  name = try @current?.name
  if open_games.is_open_elsewhere(name) { none } else { name }
}

// Whether this is an unplayed copy of a game that's still saved.
fn is_redundant(saved: SavedGame) -> Bool {
  saved.original is some(game) and local_saves.has_game(game)
}

// A tab that only looked at another's game leaves nothing behind.
fn drop_abandoned_copies() {
  for name in local_saves.names() {
    saved = local_saves.read(name) else continue
    if is_redundant(saved) and not open_games.is_open_anywhere(name) { local_saves.remove(name) }
  }
}

task part_from_duplicates {
  loop {
    await Window.wait_for(["storage"])
    if not tab_id.hear_a_duplicate() { continue }
    if @current is some(saved) { open_or_copy(saved) } else { open_no_game() }
  }
}

task tidy_on_leaving {
  loop {
    await Window.wait_for(["pagehide"])
    tab_id.leave()
    if departures.is_tab_going() {
      open_games.forget_this_tab()
      tab_id.forget_this_tab()
    }

    drop_abandoned_copies()
  }
}
