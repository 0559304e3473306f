// Ways to play a week, for tests.
import ./clock { Minute }
import ./menu { Dish, Ingredient }
import ./run { Step }
import ./week { Week }

pub fn play_until(edit week: Week, time: Minute) {
  week.open_doors()
  for _ in week.tonight.service.now..time { week.make(:wait) }
}

// Makes these moves now, and then leaves the board alone until closing.
pub fn play_out(edit week: Week, moves: [Step] = []) {
  for move in moves { week.make(move) }
  play_until(edit week, 200)
}

// This goes from the top of the board down.
pub fn cross_everything_off(edit week: Week) {
  for dish in copy week.tonight.service.board.lines { week.make(:cross_off(dish)) }
}

// This is the briefing that follows an untouched Tuesday.
pub fn on_wednesday() -> Week { after_evenings([none]) }

// Plays an untouched evening for each of these, with that on ice, and stops at the next briefing.
pub fn after_evenings(ice: [Ingredient?]) -> Week {
  var week = Week()
  for choice in ice {
    if choice is some(ingredient) { week.toggle_ice(ingredient) }
    play_out(edit week)
    week.move_on()
  }

  week
}

pub fn sell_nothing(edit week: Week) {
  cross_everything_off(edit week)
  play_out(edit week)
}

// This stops at the next briefing too, or at the week's end.
pub fn after_selling_nothing(evenings: Int) -> Week {
  var week = Week()
  for _ in 0..evenings {
    sell_nothing(edit week)
    week.move_on()
  }

  week
}

// A search that knew every ranking found these. Each move is its minute, then - to cross off, + to
// restore, * to star or ^ to chalk up, and then its dish.
const fine_moves: List<Text> = [
  """
    15*croque 21*steak 29-croque 29^gratin 36*gratin 43-quiche 45+quiche 48-soup 48^souffle
    50-steak 50^stew 50*stew 53-omelet 53-quiche 53-gratin 53-souffle 56+omelet 57+quiche
    67-omelet 70+omelet
    """,
  """
    13*souffle 22-souffle 22^soup 22*soup 26*gratin 32-gratin 32^tartine 36-omelet 38-steak
    38^croque 48-soup 48^stew 55*croque 58*stew 72+omelet
    """,
  """
    20-gratin 24-souffle 24+gratin 38*stew 47-soup 51+soup 52-soup 54*croque 61*stew 64-gratin
    64-stew 64-croque 68+stew 68-stew 68^quiche 70+souffle 73+soup 75+gratin 76-gratin 76^omelet
    81-omelet 81-souffle 81-soup 81+croque 82+omelet 83+souffle 90-omelet 90^gratin 91-souffle
    91*croque
    """,
  """
    27-croque 27^stew 31*stew 38-soup 38^souffle 38*souffle 41*gratin 47-steak 55-souffle
    55^croque 55*croque 58*gratin 60-gratin 60^quiche 60*quiche 64+steak 79*steak 89-stew
    89-croque 89-omelet 89-steak 89-quiche 94+steak 94-steak 94^tartine 94*tartine 95*tartine
    95-tartine
    """,
  """
    16*gratin 26-tartine 26*steak 36-quiche 36+tartine 36-tartine 36^stew 36*stew 39-souffle
    39*gratin 46*steak 51+souffle 52*stew 52-souffle 52-gratin 55+souffle 55*souffle 58-souffle
    58-stew 58-steak 58+souffle 58*souffle 59^croque 60-souffle 60^soup 60*soup 65-croque 65-soup
    70+quiche 75+gratin 78+soup 78*soup 82-gratin 82^omelet 85+stew 85*stew 88+croque 89-omelet
    89^souffle 103-quiche 103^tartine 112*tartine 113-souffle 113-croque 113-soup 113-stew
    113-tartine
    """,
]

pub fn fine_week() -> Week {
  var week = Week()
  for moves in fine_moves {
    for move in moves.words() {
      sign = move.bytes.find_where(byte => not byte.is_digit()) else panic("no sign")
      dish = Dish.from_name(move[sign + 1..]) else panic("no dish")
      play_until(edit week, move[..sign].to_int() else panic("no minute"))
      week.make(match move[sign] {
        '-' => :cross_off(dish)
        '+' => :restore(dish)
        '*' => :star(dish)
        else => :chalk_up(dish)
      })
    }

    play_out(edit week)
    week.move_on()
  }

  week
}
