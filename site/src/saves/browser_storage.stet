// The few ways in which the other files here use the browser's storage.
import page

// If the browser won't save, what it had goes too, or a reload would undo the moves since then.
pub fn store(area: page.StorageArea, key: Str, text: Str) {
  if Storage.get(area, key) == text { return }
  if not Storage.set(area, key, text) { remove(area, key) }
}

pub fn remove(area: page.StorageArea, key: Str) { _ = Storage.set(area, key, none) }

// These are sorted.
pub fn local_keys(prefix: Str) -> List<Text> {
  Storage.keys(:local).filter(key => key.starts_with(prefix))
}

// This is for use in a key, since no other tab will pick the same.
pub fn new_id() -> Text { Random.below(1_000_000_000).zero_pad(9) }
