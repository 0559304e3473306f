// Ways to play a week, for tests.
import ./clock { Minute }
import ./run { Step }
import ./whole_week { Week }

pub fn play_until(edit week: Week, time: Minute) {
  week.open_doors()
  for _ in week.tonight.service.now..time { week.make(:wait) }
}

// Makes these moves now, and then leaves the board alone until closing.
pub fn play_out(edit week: Week, moves: [Step] = []) {
  for move in moves { week.make(move) }
  play_until(edit week, 200)
}

// This goes from the top of the board down.
pub fn cross_everything_off(edit week: Week) {
  for dish in copy week.tonight.service.board.lines { week.make(:cross_off(dish)) }
}

// This is the briefing that follows an untouched Tuesday.
pub fn on_wednesday() -> Week {
  var week = Week()
  play_out(edit week)
  week.move_on()
  week
}
