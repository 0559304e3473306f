import ./menu { Dish }
import ./sample_weeks { cross_everything_off, on_wednesday, play_out, play_until }

fn finished(take week: Week) -> Week {
  while not week.is_finished() {
    play_out(edit week)
    week.move_on()
  }

  week
}

test "an untouched week makes €1,402, and accounts for its 586 portions" {
  week = finished(Week())
  days = entries(week)
  expect days.map(it => it.takings) == [152, 111, 412, 337, 390] and week.takings() == 1402
  expect days.map(it => it.favorites) == [4, 2, 16, 9, 14]
  expect days.map(it => it.walkouts) == [8, 14, 7, 15, 18]
  expect days.sum(it => it.trashed) == 152
  expect all_portions(week) == Portions { came_in: 586, served: 398, trashed: 152, left: 36 }
}

test "a regular's evenings run from when they first booked to when they last came" {
  var week = on_wednesday()
  for (dish, restored) in [(Dish.soup, Dish.quiche), (:quiche, :soup)] {
    week.move_on()
    cross_everything_off(edit week)
    play_until(edit week, 70)
    play_out(edit week, [:chalk_up(dish), :restore(restored), :restore(:omelet)])
  }

  found = regulars_of(week)
  expect found.map(it => it.last_visit.guest.name) == ["Paloma", "Jeanne", "Omar"]
  expect found[0].tips == [(:tuesday, 8), (:wednesday, 16), (:thursday, 24)]
  expect found[1].tips == [(:tuesday, 8), (:wednesday, 16), (:thursday, 3)]
}
