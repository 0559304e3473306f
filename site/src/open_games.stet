// Which of the saved games a tab still has open. Each of those has a mark in local storage, which
// is taken off only when its tab is known to have closed.

const mark_prefix = "open/"

// Every mark is different, so a tab can tell when another has put its own there. This gives the
// mark that's there now, which is the old one if the browser won't save.
pub fn mark(game: Str) -> Text? {
  _ = Storage.set(:local, mark_prefix + game, random_digits())
  mark_on(game)
}

pub fn mark_on(game: Str) -> Text? { Storage.get(:local, mark_prefix + game) }

pub fn unmark(game: Str) { _ = Storage.set(:local, mark_prefix + game, none) }

// No other tab will pick the same.
pub fn random_digits() -> Text { Random.below(1_000_000_000).zero_pad(9) }
