// The player's best takings for each day, which the browser keeps.
import storage
import ./rules/week { Day }

// The keys are the days' names.
live bests = storage.slot("best-takings", Map<Text, Int>())

pub fn best(day: Day) -> Int? { @bests.value.get(day.name) }

pub fn hats(day: Day) -> Int { day.hats_for(best(day) else return 0) }

pub fn record(day: Day, takings: Int) {
  @bests.change(saved => saved[day.name] = max(takings, saved.get(day.name) else takings))
}
