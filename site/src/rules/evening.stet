// One day's game: what was dealt, and how far it has been played.
import ./board { Refusal }
import ./goals { Goals, fair_goals, hats_for }
import ./run { Run, Step }
import ./tally { Tally }
import ./week { Day }

pub type Evening { pub readonly day: Day, pub readonly goals: Goals, pub readonly run: Run }

// This is none for a Sunday that leaves too little room for three goals.
pub fn Evening.deal(day: Day, luck: Int) -> Evening? {
  night = day.night(luck)
  Evening { day, goals: day.fixed_goals else try fair_goals(night), run: Run(night) }
}

pub fn Evening.make(edit self, step: Step) -> ignorable Refusal? {
  claim @day == old @day and @goals == old @goals

  @run.make(step)
}

pub fn Evening.hats(self) -> Int { hats_for(@goals, Tally(@run.service).takings()) }
