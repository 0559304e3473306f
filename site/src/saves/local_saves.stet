// The saves in local storage, which every tab can read, and which outlast their tabs.
import json
import ./browser_storage { local_keys, store }
import ./save_name { SaveName }
import ./saved_game { SavedGame }

// Weeks are under this too. It dates from before there were any, and old saves have to open.
const prefix = "evening/"

// These are in the order that they were played.
pub fn names() -> List<SaveName> { local_keys(prefix).map(key => SaveName(key[prefix.size..])) }

pub fn has_game(game: Str) -> Bool { names().any(name => name.game() == game) }

pub fn read(name: SaveName) -> SavedGame? {
  json.try_decode<SavedGame>(try Storage.get(:local, key_for(name)))
}

pub fn write(saved: SavedGame) { store(:local, key_for(saved.name), json.encode(saved)) }

pub fn remove(name: SaveName) { browser_storage.remove(:local, key_for(name)) }

fn key_for(name: SaveName) -> Text { prefix + Str(name) }
