// Keeps the evening or the week that's under way in the browser, twice. The tab has a copy of its
// own, for a reload. Another outlasts the tab, for a page that's opened afresh.
//
// Only the tab that has a game open may replace or remove its lasting copy. A tab that takes up a
// game which is open in another saves it under a new id, and so goes its own way.
import json { Json }
import ./this_tab { is_open_elsewhere, local_keys, new_id, store }
import ./rules/evening { Evening, EveningSave }
import ./rules/play { Play }
import ./rules/week { Week, WeekSave }

const lasting_prefix = "evening/"

data Bookmark {
  // This is the rest of the lasting copy's key: a turn, which is highest for the game that was
  // played last, a dash, and the game's id.
  name: Text,
  // This is a single evening's.
  save: EveningSave? = none,
  week: WeekSave? = none,
  // This is the game that it was copied from, until it's played.
  original: Text? = none,
}

Bookmark is Json { is_saved = true }

fn Bookmark.game(self) -> Str { id_in(@name) }

// Whether this is an unplayed copy of a game that's still saved.
fn Bookmark.is_spare(self) -> Bool { @original is some(game) and lasting_name(game) is not none }

fn Bookmark.resume(self) -> Play? {
  match (@save, @week) {
    (some(save), none) => :single(try Evening.resume(save))
    (none, some(save)) => :week(try Week.resume(save))
    else => none
  }
}

// This is the game that the page has open.
var held: Bookmark? = none

// What this page should open on, if there's anything.
pub fn take_up() -> Play? {
  @held = none
  play = match this_tab.arrive() {
    :new_tab => take_up_latest()
    :no_game => none
    :text(text) => adopt(json.try_decode<Bookmark>(text))
    :lasting(name) => adopt(read_lasting(name))
  }

  if play is none { this_tab.forget() }
  play
}

fn take_up_latest() -> Play? {
  drop_closed_spares()
  for name in reverse lasting_names() {
    saved = read_lasting(name)
    if saved is some(bookmark) and bookmark.is_spare() { continue }
    if adopt(saved) is some(play) { return play }
    remove_lasting(name)
  }

  none
}

fn adopt(saved: Bookmark?) -> Play? {
  bookmark = try saved
  play = try bookmark.resume()
  hold_or_copy(bookmark)
  play
}

fn hold_or_copy(bookmark: Bookmark) {
  if lasting_names().has(bookmark.name) and not is_open_elsewhere(bookmark.name) {
    return hold(bookmark)
  }

  write(Bookmark {
    ..bookmark,
    name: "{turn_in(bookmark.name)}-{new_id()}",
    original: if bookmark.is_spare() { bookmark.original } else { bookmark.game() },
  })
}

pub fn keep(play: Play) {
  stale = own_name()
  name = "{next_turn()}-{if stale is some(it) { id_in(it) } else { new_id() }}"
  write(match play {
    :single(evening) => Bookmark { name, save: evening.save() }
    :week(week) => Bookmark { name, week: week.save() }
  })

  if stale is some(it) and it != name { remove_lasting(it) }
}

pub fn forget() {
  if own_name() is some(name) { remove_lasting(name) }
  this_tab.forget()
  @held = none
}

// Two tabs that open at the same moment can both take up a closed game, and then neither owns it.
fn own_name() -> Text? {
  name = try @held?.name
  if is_open_elsewhere(name) { none } else { name }
}

fn hold(bookmark: Bookmark) {
  @held = bookmark
  this_tab.keep(bookmark.name, json.encode(bookmark))
}

// The tab's note comes first, so that no other tab ever takes the game for a closed one.
fn write(bookmark: Bookmark) {
  hold(bookmark)
  store(:local, lasting_prefix + bookmark.name, json.encode(bookmark))
}

task part_from_duplicates {
  loop {
    await Window.wait_for(["storage"])
    if not this_tab.hear_a_duplicate() { continue }
    if @held is some(bookmark) { hold_or_copy(bookmark) } else { this_tab.forget() }
  }
}

task tidy_on_leaving {
  loop {
    await Window.wait_for(["pagehide"])
    this_tab.leave()
    drop_closed_spares()
  }
}

// A tab that only looked at another's game leaves nothing behind.
fn drop_closed_spares() {
  for name in lasting_names() {
    bookmark = read_lasting(name) else continue
    if bookmark.is_spare() and not this_tab.is_open_anywhere(name) { remove_lasting(name) }
  }
}

// These are in the order that they were played.
fn lasting_names() -> List<Text> {
  local_keys(lasting_prefix).map(key => Text(key[lasting_prefix.size..]))
}

fn lasting_name(game: Str) -> Text? { lasting_names().last_where(name => id_in(name) == game) }

fn read_lasting(name: Str) -> Bookmark? {
  json.try_decode<Bookmark>(try Storage.get(:local, lasting_prefix + name))
}

fn remove_lasting(name: Str) { _ = Storage.set(:local, lasting_prefix + name, none) }

fn next_turn() -> Text {
  latest = lasting_names().filter_map(name => u32.of(try turn_in(name).to_int())).max() else 0
  (Int(latest) + 1).zero_pad(10)
}

fn turn_in(name: Str) -> Str { name.cut('-').0 }

fn id_in(name: Str) -> Str { name.cut('-').1 else "" }
