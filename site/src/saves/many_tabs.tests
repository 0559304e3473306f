// Several tabs are opened, played, reloaded and closed at random, beside a plain model of which
// games there are. Every game is a week at its first briefing, with a board that no other has had.
import random
import test_tabs { BrowserTab, css, open_blank_tab, open_tab }
import ./departures { Navigations }
import ../playing { NoNavigations, give_up_the_week, open_muted }

with test_tabs, Navigations = NoNavigations {}

// A board has a bit for each line that's crossed off. These count up, so the higher of two boards
// was played later.
const last_board = 31

// This is none at the single evenings.
fn board_in(tab: BrowserTab) -> Int? {
  if tab.is_visible("Run the week") { return none }
  crossed = tab.texts(css(".crossed .name"))
  var board = 0
  for line, dish in tab.texts(css(".line .name")) {
    if crossed.has(dish) { board += 1 << line }
  }

  board
}

fn play_to(tab: BrowserTab, board: Int) {
  if board_in(tab) is none { tab.click("Run the week") }
  changes = board ^ (board_in(tab) else panic("the week has begun"))
  for line in 0..5 {
    if (changes >> line) & 1 == 1 { tab.press("{line + 1}") }
  }
}

// `tab` is none once that has been closed. `original` is the game that this is an unplayed copy of.
data Game { id: Int, board: Int, tab: BrowserTab?, original: Int? = none }

type Model { games: List<Game> = [], next_id: Int = 0 }

fn Model.board_in(self, tab: BrowserTab) -> Int? {
  @games.first_where(game => game.tab == tab)?.board
}

fn Model.adds_nothing(self, game: Game) -> Bool { @games.any(other => other.id == game.original) }

fn Model.begin(edit self, tab: BrowserTab, board: Int, original: Int?) {
  @games.push(Game { id: @next_id, board, tab, original })
  @next_id += 1
}

// There are several only if they're unplayed copies of one game, which has ended.
fn Model.played_last(self) -> List<Game> {
  games = @games.filter(game => not @adds_nothing(game))
  games.filter(game => games.all(other => other.board <= game.board))
}

fn Model.open(edit self, tab: BrowserTab) {
  latest = @played_last().first() else return
  if latest.tab is not none { return @begin(tab, latest.board, latest.id) }
  for edit game in @games {
    if game.id == latest.id { game.tab = tab }
  }
}

fn Model.play_to(edit self, tab: BrowserTab, board: Int) {
  if @board_in(tab) is none { return @begin(tab, board, none) }
  for edit game in @games {
    if game.tab == tab { game = Game { ..game, board, original: none } }
  }
}

fn Model.give_up(edit self, tab: BrowserTab) { @games.retain(game => game.tab != tab) }

fn Model.close(edit self, tab: BrowserTab) {
  @games = @games.filter(game => game.tab != tab or not @adds_nothing(game))
  for edit game in @games {
    if game.tab == tab { game.tab = none }
  }
}

type Act = open | play | reload | give_up | close

test "whatever tabs do, each keeps its game, and just the games that weren't ended outlast them" {
  set_time_limit(240s)
  var rng = random.new(each(0..12)), model = Model {}, tabs = [open_muted()].list(), board = 0
  for _ in 0..last_board {
    act = if tabs.is_empty() { Act.open } else { Act.all[rng.below(Act.all.size)] }
    if act == :open {
      // A new tab could rightly take up any of them, and the model can't see which.
      if model.played_last().size > 1 { continue }
      tabs.push(open_tab("/"))
    }

    tab = if act == :open { tabs[tabs.size - 1] } else { tabs[rng.below(tabs.size)] }
    match act {
      :open => model.open(tab)
      :play => {
        board += 1
        play_to(tab, board)
        model.play_to(tab, board)
      }
      :reload => tab.reload()
      :give_up => {
        if board_in(tab) is not none { give_up_the_week(tab) }
        model.give_up(tab)
      }
      :close => {
        tab.close()
        tabs.retain(other => other != tab)
        model.close(tab)
      }
    }

    expect tabs.map(it => board_in(it)) == tabs.map(it => model.board_in(it))
  }

  rng.shuffle(edit tabs)
  for tab in tabs {
    tab.close()
    model.close(tab)
  }

  expect give_up_all() == model.games.map(game => game.board).sorted().reversed()
}

// Gives the boards of the games that turn up, as the page is opened again and again.
fn give_up_all() -> List<Int> {
  var boards = List<Int>()
  for _ in 0..=last_board {
    tab = open_tab("/")
    boards.push(board_in(tab) else break)
    give_up_the_week(tab)
    tab.close()
  }

  boards
}

type ActWhenFull = open | play | reload | give_up | fill_or_free

test "whenever storage is full, a reload gives a tab its own game as it was last played, or none" {
  set_time_limit(240s)
  var rng = random.new(each(0..6)), tabs = [open_muted()].list(), is_full = false, board = 1
  play_to(tabs[0], board)
  for _ in 0..20 {
    tab = tabs[rng.below(tabs.size)]
    match ActWhenFull.all[rng.below(ActWhenFull.all.size)] {
      :open => {
        opened = open_blank_tab()
        opened.set_storage_full(is_full)
        opened.visit("/")
        tabs.push(opened)
      }
      :play => {
        board += 1
        play_to(tab, board)
      }
      :reload => {
        before = board_in(tab)
        tab.reload()
        expect board_in(tab) == before or board_in(tab) is none
      }
      :give_up => if board_in(tab) is not none { give_up_the_week(tab) }
      :fill_or_free => {
        is_full = not is_full
        for it in tabs { it.set_storage_full(is_full) }
      }
    }
  }
}
