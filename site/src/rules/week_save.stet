// How a week is written down, and played again from that.
part of week

// The leftovers, the regulars and the takings all follow from the ice and the steps, so none of
// them is saved.
pub data WeekSave {
  earlier: List<List<Step>>,
  tonight: List<Step>,
  has_opened: Bool,
  // This has a place for each of the week's days.
  ice: [Ingredient?; 5] = [none; 5],
}

pub WeekSave is Json { is_saved = true }

pub fn Week.save(self) -> WeekSave {
  claim every i in 0..=@earlier.size { result.ice[i] == @service(i).night.ice }
  claim identical(result.earlier, @earlier.map(run => run.steps))
  claim identical(result.tonight, @tonight.steps) and result.has_opened == @has_opened

  var ice: [Ingredient?; 5] = [none; 5]
  for i in 0..=@earlier.size { ice[i] = @service(i).night.ice }
  WeekSave {
    earlier: @earlier.map(run => run.steps),
    tonight: @tonight.steps,
    has_opened: @has_opened,
    ice,
  }
}

// This is none unless a player could have made those choices, and the week would still be under
// way.
pub fn Week.resume(save: WeekSave) -> Week? {
  claim if result is some(resumed) {
    identical(resumed.save(), save) and not resumed.is_finished()
  }

  var week = Week()
  for steps in save.earlier {
    week.restore_ice(save)
    week.open_doors()
    for step in steps { week.make(step) }
    week.move_on()
  }

  week.restore_ice(save)
  if save.has_opened { week.open_doors() }
  for step in save.tonight { week.make(step) }
  if week.save() != save or week.is_finished() { return none }
  week
}

fn Week.restore_ice(edit self, save: WeekSave) {
  if save.ice[@earlier.size] is some(ingredient) { @toggle_ice(ingredient) }
}

// What comes back from a save is the very week that was saved.
pub proof fn resuming_changes_nothing(week: Week) {
  claim if Week.resume(week.save()) is some(resumed) { identical(resumed, week) }

  if Week.resume(week.save()) is some(resumed) {
    steps_decide_evenings(resumed, week, week.earlier.size)
    prove resumed.ice() == week.save().ice[week.earlier.size] == week.ice()
  }
}

proof fn steps_decide_evenings(a: Week, b: Week, count: Size) {
  require identical(a.save(), b.save()) and count <= a.earlier.size
  claim identical(a.earlier[..count], b.earlier[..count])

  if count > 0 {
    steps_decide_evenings(a, b, count - 1)
    prove identical(a.earlier[count - 1].steps, b.earlier[count - 1].steps)
  }
}
