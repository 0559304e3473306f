// The player's best takings for each day, which the browser keeps.
import json { Json }
import storage
import ./rules/goals { Goals, hats_for }
import ./rules/service { Service }
import ./rules/tally { Tally }
import ./rules/week { Day }

// Every Sunday had these, until each got its own.
const old_sunday_goals: Goals = [380, 450, 510]

// The keys are the days' names.
type BestTakings = distinct Map<Text, Int>

BestTakings is Json

live bests = storage.slot("best-takings", BestTakings(Map()))
live by_day = @bests.value.value

pub fn best(day: Day) -> Int? { @by_day.get(day.name) }

pub fn hats(day: Day) -> Int {
  hats_for(day.fixed_goals else old_sunday_goals, best(day) else return 0)
}

pub fn record(day: Day, evening: Service) {
  // An evening that's abandoned, or still under way, never counts.
  proved require evening.is_over()

  takings = Tally(evening).takings()
  @bests.change(saved => {
    edit kept = saved.value.get_or_insert(day.name, takings)
    kept = max(kept, takings)
  })
}
