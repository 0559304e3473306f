// Keeps the evening or the week that's under way in the browser, twice. The tab has a copy of its
// own, for a reload. Another outlasts the tab, for a page that's opened afresh.
//
// Each lasting copy gets a new key, and a tab removes only the one that it last wrote or took up.
// So two tabs never write over each other, even if they began with the same evening.
import json { Json }
import page
import ./rules/evening { Evening, Save }
import ./rules/play { Play }
import ./rules/whole_week { Week, WeekSave }

const own_key = "evening"
const lasting_prefix = "evening/"

// A tab with no evening says so, or a reload would take up another tab's.
const no_evening = "none"

// `name` is the rest of the lasting copy's key. `save` is a single evening's.
data Bookmark { name: Text, save: Save? = none, week: WeekSave? = none }

Bookmark is Json { is_saved = true }

var lasting_name: Text? = none

// What this page should open on, if there's anything.
pub fn take_up() -> Play? {
  if Storage.get(:session, own_key) is some(text) { return adopt(text) }
  for key in reverse lasting_keys() {
    if adopt(Storage.get(:local, key) else continue) is some(play) { return play }
    _ = Storage.set(:local, key, none)
  }

  forget()
  none
}

pub fn keep(play: Play) {
  name = next_name()
  text = json.encode(match play {
    :single(evening) => Bookmark { name, save: evening.save() }
    :week(week) => Bookmark { name, week: week.save() }
  })

  store(:local, lasting_prefix + name, text)
  store(:session, own_key, text)
  move_on_to(name)
}

pub fn forget() {
  store(:session, own_key, no_evening)
  move_on_to(none)
}

fn adopt(text: Str) -> Play? {
  bookmark = try json.try_decode<Bookmark>(text)
  play: Play = match (bookmark.save, bookmark.week) {
    (some(save), none) => :single(try Evening.resume(save))
    (none, some(save)) => :week(try Week.resume(save))
    else => return none
  }

  store(:session, own_key, text)
  @lasting_name = bookmark.name
  play
}

fn move_on_to(take name: Text?) {
  if @lasting_name is some(stale) { _ = Storage.set(:local, lasting_prefix + stale, none) }
  @lasting_name = name
}

// If the browser won't save, what it had goes too, or a reload would undo the moves since then.
fn store(area: page.StorageArea, key: Str, text: Str) {
  if not Storage.set(area, key, text) { _ = Storage.set(area, key, none) }
}

// These are in the order that they were played.
fn lasting_keys() -> List<Text> {
  Storage.keys(:local).filter(key => key.starts_with(lasting_prefix))
}

// A name is a number that sorts after the others, and then one that no other tab will pick.
fn next_name() -> Text {
  latest = lasting_keys().filter_map(key => number_in(key)).max() else 0
  "{(Int(latest) + 1).zero_pad(10)}-{Random.below(1_000_000_000)}"
}

fn number_in(key: Str) -> u32? {
  name = try key.strip_prefix(lasting_prefix)
  u32.of(try name.cut('-').0.to_int())
}
