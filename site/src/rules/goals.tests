import ./day { Day }
import ./model { Model }
import ./run { Step }

// The plain model does the playing here, so the goals aren't judged by the code that set them.
fn takings_by_model(night: Night, steps: [Step]) -> Int { Model.played(night, steps).takings() }

test "of 200 Sundays, none earns a hat untouched, and each has a run that earns three" {
  set_time_limit(240s)
  var dealt = List<Goals>(), luck = 0
  while dealt.size < 200 {
    luck += 1
    night = Day.sunday.night(luck)
    goals = fair_goals(night) else continue
    planned = takings_by_model(night, planned_run(night).steps)
    expect takings_by_model(night, []) < goals[0] < goals[1] < goals[2] <= planned
    expect goals[2] * 100 >= planned * 94
    dealt.push(goals)
  }

  expect Set.of(dealt).size > 150

  // Some Sundays are dealt again, but so few that dealing soon ends.
  expect 200 < luck < 270
}

test "on the other days too, the third goal is a little under what the planner makes" {
  day = each(Day.tuesday, Day.wednesday, Day.thursday, Day.friday, Day.saturday)
  goals = day.fixed_goals else panic("no goals")
  percent = goals[2] * 100 / takings_by_model(day.night(), planned_run(day.night()).steps)
  expect (percent - percent_of_planned).abs() <= 3
}

// Untouched, these make €177 and €445. The planner makes €559 and €567.
expect fair_goals(Day.sunday.night(0)) == [295, 413, 531]
expect fair_goals(Day.sunday.night(3)) is none
