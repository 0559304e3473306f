// Which save each tab has open. A tab is listed in local storage, where the others can see it,
// until it's known to have gone.
import ./browser_storage { local_keys, remove, store }
import ./save_name { SaveName }
import ./tab_id

const prefix = "open/tab/"

// This is none if the tab isn't listed.
pub fn in_this_tab() -> SaveName? { SaveName(try Storage.get(:local, own_key())) }

pub fn list_this_tab(name: SaveName) { store(:local, own_key(), Str(name)) }

pub fn is_open_elsewhere(name: SaveName) -> Bool {
  local_keys(prefix).any(key => key != own_key() and Storage.get(:local, key) == Str(name))
}

pub fn is_open_anywhere(name: SaveName) -> Bool {
  local_keys(prefix).any(key => Storage.get(:local, key) == Str(name))
}

pub fn forget_this_tab() { remove(:local, own_key()) }

pub fn forget_every_tab() {
  for key in local_keys(prefix) { remove(:local, key) }
}

fn own_key() -> Text { prefix + tab_id.id }
