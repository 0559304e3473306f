// Three kinds of player show that the goals are fair: one who does nothing, one who only tidies up
// after the pantry, and one who plans ahead.
import ./goals { hats_for }
import ./planner { planned_run, tidy_takings }
import ./regulars { regulars_in }
import ./run { Run }
import ./service { Service }
import ./tally { Tally, untouched_takings }

test "doing nothing earns no hat, tidying one and planning three" {
  set_time_limit(120s)
  day = each(Day.tuesday, Day.wednesday, Day.thursday, Day.friday, Day.saturday)
  goals = day.fixed_goals else panic("no goals")
  expect hats_for(goals, untouched_takings(day.night())) == 0
  expect hats_for(goals, tidy_takings(Run(day.night()))) == 1
  expect hats_for(goals, Tally(planned_run(day.night()).service).takings()) == 3
}

test "any Sunday ends, with a verdict from all thirty guests" (luck: Int) {
  var service = Service(Day.sunday.night(luck))
  for _ in 0..200 { service.advance() }
  expect service.is_over()
  expect service.diners.count(diner => diner.verdict() is not none) == 30
}

test "Tuesday to Saturday are the same whatever the luck" (luck: Int) {
  expect Day.all.all(day => day == :sunday or day.night(luck) == day.night())
}

test "no single evening has a regular" (day: Day, luck: Int) {
  expect regulars_in(day.night(luck).parties).is_empty()
}

test "none of a day's own stock or deliveries is on ice" (day: Day, luck: Int) {
  night = day.night(luck)
  crates = night.stock + night.deliveries.flat_map(it => it.crates)
  expect night.ice is none and crates.all(it => it.spoils_at != pantry.ice_melts_at)
}

test "Sunday has a new board, pantry and crowd each time" {
  (one, another) = (Day.sunday.night(1), Day.sunday.night(2))
  expect one.board != another.board and one.stock != another.stock
  expect one.parties != another.parties
}

// The first minute that's played is 7:01, so anything that was planned for 7:00 would never happen.
test "every delivery and accident is planned for while the doors are open" (day: Day, luck: Int) {
  night = day.night(luck)
  times = night.deliveries.map(it => it.at) + night.accidents.map(it => it.at)
  expect times.all(time => 1 <= time <= night.doors_close_at)
}

test "the stories give the right times for the late deliveries" {
  for (day, supplier) in [(Day.tuesday, "The farm"), (Day.thursday, "The cheesemonger")] {
    late = day.night().deliveries.first_where(it => it.supplier == supplier) else panic("no van")
    expect story(day).contains(clock.time_of_day(late.at))
  }
}

expect [239, 240, 329, 330].map(takings => hats_for([240, 290, 330], takings)) == [0, 1, 2, 3]
