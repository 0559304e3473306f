// The player's best takings for each day, which the browser keeps.
import json { Json }
import storage
import ./rules/bests { add_score, most_hats }
import ./rules/play { Play }
import ./rules/tally { Tally }
import ./rules/week { Day }

type BestTakings = distinct Map<Text, Int>

BestTakings is Json

live bests = storage.slot("best-takings", BestTakings(Map()))
live by_day = @bests.value.value

pub fn best(day: Day) -> Int? { @by_day.get(day.name) }

pub fn hats(day: Day) -> Int { most_hats(@by_day, day) }

pub fn record(play: Play) {
  // An evening that's abandoned, or still under way, never counts.
  proved require play.tonight().is_over()

  :single(evening) = play else return
  takings = Tally(evening.run.service).takings()
  @bests.change(saved => add_score(edit saved.value, evening.day, takings, evening.hats()))
}
