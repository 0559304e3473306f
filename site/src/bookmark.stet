// Keeps the evening that's under way in the browser, twice. The tab has a copy of its own, for a
// reload. Another outlasts the tab, for a page that's opened afresh.
//
// Each lasting copy gets a new key, and a tab removes only the one that it last wrote or took up.
// So two tabs never write over each other, even if they began with the same evening.
import json { Json }
import page
import ./rules/evening { Evening, Save }

const own_key = "evening"
const lasting_prefix = "evening/"

// A tab with no evening says so, or a reload would take up another tab's.
const no_evening = "none"

// `name` is the rest of the lasting copy's key.
data Bookmark { name: Text, save: Save }

Bookmark is Json { is_saved = true }

var lasting_name: Text? = none

// The evening that this page should open on, if there is one.
pub fn take_up() -> Evening? {
  if Storage.get(:session, own_key) is some(text) { return adopt(text) }
  for key in reverse lasting_keys() {
    if adopt(Storage.get(:local, key) else continue) is some(evening) { return evening }
    _ = Storage.set(:local, key, none)
  }

  forget()
  none
}

pub fn keep(evening: Evening) {
  name = next_name()
  text = json.encode(Bookmark { name, save: evening.save() })
  store(:local, lasting_prefix + name, text)
  store(:session, own_key, text)
  move_on_to(name)
}

pub fn forget() {
  store(:session, own_key, no_evening)
  move_on_to(none)
}

fn adopt(text: Str) -> Evening? {
  bookmark = try json.try_decode<Bookmark>(text)
  evening = try Evening.resume(bookmark.save)
  store(:session, own_key, text)
  @lasting_name = bookmark.name
  evening
}

fn move_on_to(take name: Text?) {
  if @lasting_name is some(stale) { _ = Storage.set(:local, lasting_prefix + stale, none) }
  @lasting_name = name
}

// If the browser won't save, what it had goes too, or a reload would undo the moves since then.
fn store(area: page.StorageArea, key: Str, text: Str) {
  if not Storage.set(area, key, text) { _ = Storage.set(area, key, none) }
}

// These are in the order that they were played.
fn lasting_keys() -> List<Text> {
  Storage.keys(:local).filter(key => key.starts_with(lasting_prefix))
}

// A name is a number that sorts after the others, and then one that no other tab will pick.
fn next_name() -> Text {
  latest = lasting_keys().filter_map(key => number_in(key)).max() else 0
  "{(Int(latest) + 1).zero_pad(10)}-{Random.below(1_000_000_000)}"
}

fn number_in(key: Str) -> u32? {
  name = try key.strip_prefix(lasting_prefix)
  u32.of(try name.cut('-').0.to_int())
}
