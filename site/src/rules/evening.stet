// One day's game: what was dealt, and how far it has been played.
import json { Json }
import ./board { Refusal }
import ./day { Day }
import ./goals { Goals, fair_goals, hats_for }
import ./run { Run, Step }
import ./tally { Tally }

pub const deal_count = 1_000_000_000
pub type Luck = Int where 0 <= it < deal_count

// Nothing is left to chance after the deal, so this is enough to play an evening over again.
pub data EveningSave { day: Day, luck: Luck, steps: List<Step> }

pub EveningSave is Json { is_saved = true }

pub type Evening {
  pub readonly day: Day,
  luck: Luck,
  pub readonly goals: Goals,
  pub readonly run: Run,
}
  // The plan and the goals are those that were dealt, all evening.
  claim identical(@run.service.night, @day.night(@luck))
  claim @goals == if @day == :sunday { fair_goals(@run.service.night) } else { @day.fixed_goals }

// This is none for a Sunday that leaves too little room for three goals.
pub fn Evening.deal(day: Day, luck: Luck) -> Evening? {
  night = day.night(luck)
  Evening { day, luck, goals: day.fixed_goals else try fair_goals(night), run: Run(night) }
}

pub fn Evening.make(edit self, step: Step) -> ignorable Refusal? {
  claim @day == old @day and @goals == old @goals

  @run.make(step)
}

pub fn Evening.hats(self) -> Int { hats_for(@goals, Tally(@run.service).takings()) }

pub fn Evening.save(self) -> EveningSave {
  EveningSave { day: @day, luck: @luck, steps: @run.steps }
}

// This is none unless a player could have made those steps, and the evening would still be under
// way.
pub fn Evening.resume(save: EveningSave) -> Evening? {
  claim if result is some(resumed) {
    identical(resumed.save(), save) and not resumed.run.service.is_over()
  }

  var evening = try Evening.deal(save.day, save.luck)
  for step in save.steps { evening.make(step) }
  if evening.run.steps != save.steps or evening.run.service.is_over() { return none }
  evening
}

// What comes back from a save is the very evening that was saved.
pub proof fn resuming_changes_nothing(evening: Evening) {
  claim if Evening.resume(evening.save()) is some(resumed) { identical(resumed, evening) }
}
