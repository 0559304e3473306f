// The player's best takings for each day and for the week, and the hats that go with them.
import ./day { Day }
import ./goals { Goals, hats_for }

// Every Sunday had these, until each got its own. A best from that time is still judged by them.
const old_sunday_goals: Goals = [380, 450, 510]

const sunday_hats = "sunday-hats"
const whole_week = "week"

// The keys are the days' names. Sunday's most hats are in here too, so that one save keeps both,
// and so is the best week.
pub type Bests = Map<Text, Int>

pub fn most_hats(bests: Bests, day: Day) -> Int {
  if day == :sunday and bests.get(sunday_hats) is some(hats) { return hats }
  hats_for(day.fixed_goals else old_sunday_goals, bests.get(day.name) else return 0)
}

pub fn add_score(edit bests: Bests, day: Day, takings: Int, hats: Int) {
  claim bests.get(day.name) == max((old bests).get(day.name) else takings, takings)
  claim if day == :sunday {
    most_hats(bests, day) == max(most_hats(old bests, day), hats)
  }

  // No evening costs the player a hat, or touches the week's record or another day's.
  claim best_week(bests) == best_week(old bests)
  claim most_hats(bests, day) >= most_hats(old bests, day)
  claim every other: Day {
    if other != day {
      bests.get(other.name) == (old bests).get(other.name)
        and most_hats(bests, other) == most_hats(old bests, other)
    }
  }

  if day == :sunday { bests[sunday_hats] = max(most_hats(bests, day), hats) }
  bests[day.name] = max(bests.get(day.name) else takings, takings)
}

pub fn best_week(bests: Bests) -> Int? { bests.get(whole_week) }

pub fn add_week(edit bests: Bests, takings: Int) {
  claim best_week(bests) == max(best_week(old bests) else takings, takings)
  claim every day: Day {
    bests.get(day.name) == (old bests).get(day.name)
      and most_hats(bests, day) == most_hats(old bests, day)
  }

  bests[whole_week] = max(best_week(bests) else takings, takings)
}
