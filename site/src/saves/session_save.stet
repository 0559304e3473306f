// The one save in session storage, which only this tab can read, and which outlasts a reload.
import json
import ./browser_storage { store }
import ./save_name { SaveName, no_game }
import ./saved_game { SavedGame }

// A week is under this too. It dates from before there were any, and old saves have to open.
const game_key = "evening"
const name_key = "name"

// Saying that there's no game counts, so this is true only of a new tab or a refused save.
pub fn is_missing() -> Bool { Storage.get(:session, game_key) is none }

pub fn is_named(name: SaveName) -> Bool {
  not is_missing() and Storage.get(:session, name_key) == Str(name)
}

pub fn read() -> SavedGame? {
  text = try Storage.get(:session, game_key)
  if text == Str(no_game) { none } else { json.try_decode<SavedGame>(text) }
}

pub fn write(saved: SavedGame) { store_as(saved.name, json.encode(saved)) }

pub fn write_no_game() { store_as(no_game, Str(no_game)) }

fn store_as(name: SaveName, text: Str) {
  store(:session, game_key, text)
  store(:session, name_key, Str(name))
}
