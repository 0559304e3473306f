// A save's name is its turn, a dash and its game's id, as in 0000000115-196761589. A game takes the
// next turn whenever it's saved, so the names sort in the order that their games were last played.
import json { Json }

pub type SaveName = distinct Text

pub SaveName is Json

// A tab has this in place of a name while it has no evening or week under way.
pub const no_game = SaveName("none")

pub fn next_name(earlier: [SaveName], game: Str) -> SaveName {
  latest = earlier.filter_map(name => u32.of(try name.turn().to_int())).max() else 0
  joined((Int(latest) + 1).zero_pad(10), game)
}

// A copy keeps its original's turn, since making it isn't playing.
pub fn SaveName.for_copy(self, game: Str) -> SaveName { joined(@turn(), game) }

pub fn SaveName.game(self) -> Str { Str(self).cut('-').1 else "" }

fn SaveName.turn(self) -> Str { Str(self).cut('-').0 }

fn joined(turn: Str, game: Str) -> SaveName { SaveName("{turn}-{game}") }

expect next_name([], "5") == SaveName("0000000001-5")
expect next_name([SaveName("0000000031-7"), SaveName("nonsense")], "5") == SaveName("0000000032-5")
expect SaveName("0000000031-7").for_copy("5") == SaveName("0000000031-5")
expect SaveName("0000000031-7").game() == "7"
