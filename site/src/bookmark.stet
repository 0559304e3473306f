// Keeps the evening or the week that's under way in the browser, twice. The tab has a copy of its
// own, for a reload. Another outlasts the tab, for a page that's opened afresh.
//
// Each game has an id, and only the tab that has it open may replace or remove its lasting copy.
// A tab that takes up a game which is open in another gives it a new id, and so goes its own way.
import json { Json }
import page
import ./open_games { is_tab_closing, mark, mark_on, random_digits, unmark }
import ./rules/evening { Evening, Save }
import ./rules/play { Play }
import ./rules/whole_week { Week, WeekSave }

const own_key = "evening"
const lasting_prefix = "evening/"

// A tab with no evening says so, or a reload would take up another tab's.
const no_evening = "none"

data Bookmark {
  // This is the rest of the lasting copy's key: a turn, which is highest for the game that was
  // played last, a dash, and the game's id.
  name: Text,
  // This is a single evening's.
  save: Save? = none,
  week: WeekSave? = none,
  // This is the game that it was copied from, until it's played.
  original: Text? = none,
}

Bookmark is Json { is_saved = true }

fn Bookmark.game(self) -> Str { id_in(@name) }

// Whether this is an unplayed copy of a game that's still saved.
fn Bookmark.is_spare(self) -> Bool { @original is some(game) and lasting_name(game) is not none }

fn Bookmark.resume(self) -> Play? {
  match (@save, @week) {
    (some(save), none) => :single(try Evening.resume(save))
    (none, some(save)) => :week(try Week.resume(save))
    else => none
  }
}

// The game that this page has open, and the mark that it left on it.
data Held { bookmark: Bookmark, mark: Text? }

var held: Held? = none

// What this page should open on, if there's anything.
pub fn take_up() -> Play? {
  open_games.unmark_all_after_a_restart()
  if Storage.get(:session, own_key) is some(text) {
    bookmark = try json.try_decode<Bookmark>(text)
    play = try bookmark.resume()
    if lasting_names().has(bookmark.name) { hold(bookmark) } else { hold_a_copy(bookmark) }
    return play
  }

  drop_closed_spares()
  for name in reverse lasting_names() {
    if read_lasting(name) is some(bookmark) {
      if bookmark.is_spare() { continue }
      if bookmark.resume() is some(play) {
        if mark_on(bookmark.game()) is none { hold(bookmark) } else { hold_a_copy(bookmark) }
        return play
      }
    }

    remove_lasting(name)
  }

  forget()
  none
}

pub fn keep(play: Play) {
  stale = own_bookmark()
  name = "{next_turn()}-{if stale is some(it) { it.game() } else { random_digits() }}"
  write(match play {
    :single(evening) => Bookmark { name, save: evening.save() }
    :week(week) => Bookmark { name, week: week.save() }
  })

  if stale is some(it) and it.name != name { remove_lasting(it.name) }
}

pub fn forget() {
  if own_bookmark() is some(bookmark) {
    remove_lasting(bookmark.name)
    unmark(bookmark.game())
  }

  store(:session, own_key, no_evening)
  @held = none
}

task let_go_on_leaving {
  loop {
    await Window.wait_for(["pagehide"])
    if is_tab_closing() and own_bookmark() is some(bookmark) { unmark(bookmark.game()) }
    @held = none
    drop_closed_spares()
  }
}

// A tab that was duplicated, or reopened after it was closed, can't be told from one that was
// reloaded. So it takes its game over, and any tab that has that open carries on with a copy.
task give_way {
  loop {
    await Window.wait_for(["storage"])
    if @held is some(held) and own_bookmark() is none { hold_a_copy(held.bookmark) }
  }
}

// This is none if another tab has taken the game over.
fn own_bookmark() -> Bookmark? {
  Held { bookmark, mark: left } = try @held
  if mark_on(bookmark.game()) == left { bookmark } else { none }
}

fn hold(bookmark: Bookmark) {
  @held = Held { bookmark, mark: mark(bookmark.game()) }
  store(:session, own_key, json.encode(bookmark))
}

fn hold_a_copy(bookmark: Bookmark) {
  write(Bookmark {
    ..bookmark,
    name: "{turn_in(bookmark.name)}-{random_digits()}",
    original: if bookmark.is_spare() { bookmark.original } else { bookmark.game() },
  })
}

// The mark goes on first, so that no other tab ever finds the game without one.
fn write(bookmark: Bookmark) {
  hold(bookmark)
  store(:local, lasting_prefix + bookmark.name, json.encode(bookmark))
}

// If the browser won't save, what it had goes too, or a reload would undo the moves since then.
fn store(area: page.StorageArea, key: Str, text: Str) {
  if not Storage.set(area, key, text) { _ = Storage.set(area, key, none) }
}

// A tab that only looked at another's game leaves nothing behind.
fn drop_closed_spares() {
  for name in lasting_names() {
    bookmark = read_lasting(name) else continue
    if bookmark.is_spare() and mark_on(bookmark.game()) is none { remove_lasting(name) }
  }
}

// These are in the order that they were played.
fn lasting_names() -> List<Text> {
  Storage.keys(:local).filter_map(key => key.strip_prefix(lasting_prefix).map(name => Text(name)))
}

fn lasting_name(game: Str) -> Text? { lasting_names().last_where(name => id_in(name) == game) }

fn read_lasting(name: Str) -> Bookmark? {
  json.try_decode<Bookmark>(try Storage.get(:local, lasting_prefix + name))
}

fn remove_lasting(name: Str) { _ = Storage.set(:local, lasting_prefix + name, none) }

fn next_turn() -> Text {
  latest = lasting_names().filter_map(name => u32.of(try turn_in(name).to_int())).max() else 0
  (Int(latest) + 1).zero_pad(10)
}

fn turn_in(name: Str) -> Str { name.cut('-').0 }

fn id_in(name: Str) -> Str { name.cut('-').1 else "" }
