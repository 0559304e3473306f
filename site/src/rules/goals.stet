// The takings that earn one, two and three chef's hats.
import ./night { Night }
import ./planner { planned_run }
import ./tally { Tally, untouched_takings }

// From Tuesday to Saturday, the third goal is about this much of what the planner makes.
const percent_of_planned = 95

// No two goals of those days are closer than this.
const least_gap = 50

pub type Goals = [Int; 3]

pub fn hats_for(goals: Goals, takings: Int) -> Int { goals.count(goal => takings >= goal) }

// The goals climb in equal steps from what an untouched board makes to nearly what the planner
// does. There are none if that leaves too little room.
pub fn fair_goals(night: Night) -> Goals? {
  claim if result is some(goals) {
    goals[0] < goals[1] < goals[2]
      and hats_for(goals, untouched_takings(night)) == 0
      and hats_for(goals, Tally(planned_run(night).service).takings()) == 3
  }

  third = Tally(planned_run(night).service).takings() * percent_of_planned / 100
  gap = (third - untouched_takings(night)) / 3
  if gap < least_gap or third <= 0 { return none }
  [third - 2 * gap, third - gap, third]
}
