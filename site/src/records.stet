// The player's best takings for each day and for the week, which the browser keeps.
import json { Json }
import storage
import ./rules/bests { add_score, add_week, best_week, most_hats }
import ./rules/day { Day }
import ./rules/play { Play }
import ./rules/tally { Tally }

type BestTakings = distinct Map<Text, Int>

BestTakings is Json

live bests = storage.slot("best-takings", BestTakings(Map()))
live by_day = @bests.value.value

pub fn best(day: Day) -> Int? { @by_day.get(day.name) }

pub fn hats(day: Day) -> Int { most_hats(@by_day, day) }

pub fn week() -> Int? { best_week(@by_day) }

pub fn record(play: Play) {
  // An evening or a week that's abandoned, or still under way, never counts.
  proved require play.is_finished()

  match play {
    :single(evening) => {
      takings = Tally(evening.run.service).takings()
      @bests.change(saved => add_score(edit saved.value, evening.day, takings, evening.hats()))
    }
    :week(finished) => @bests.change(saved => add_week(edit saved.value, finished.takings()))
  }
}
