import random
import ./clock { time_of_day }
import ./diner { Diner }
import ./goals { hats_for }
import ./ledger { Portions, all_portions, entries, regulars_of }
import ./menu { Dish, portions }
import ./model { Model }
import ./weeks { cross_everything_off, fine_week, on_wednesday, play_out, play_until }

fn Week.promises(self) -> List<Text> {
  @booked().map(it => "{it.name} {it.ranking.wishes[0].label()} {it.promised_tip()}")
}

fn Week.stock(self) -> List<Int> {
  Ingredient.all.map(it => Int(@tonight.service.pantry.stock(it)))
}

fn Week.regulars(self) -> List<Diner> {
  @tonight.service.diners.filter(it => it.guest.is_regular())
}

fn Week.tonights_takings(self) -> Int { Tally(@tonight.service).takings() }

test "an untouched Tuesday is the usual one, and three of its four pleased diners book" {
  var week = Week()
  expect week.tonight.service.night == Day.tuesday.night()
  play_out(edit week)
  expect week.takings() == 152 and week.stock() == [2, 5, 4, 5, 5, 3, 2, 8, 5]
  expect week.promises() == ["Paloma Quiche 16", "Jeanne Omelet 16", "Omar Onion soup 16"]
  expect week.tonight.service.diners.any(it => it.guest.name == "Inès" and it.is_pleased())
}

test "on an untouched Wednesday the leftovers spoil, and the regulars walk out" {
  var week = on_wednesday()
  expect week.stock() == [18, 14, 9, 9, 12, 11, 14, 16, 13]
  play_out(edit week)
  service = week.tonight.service
  spoiled = service.news.filter_map(news => match news.happening {
    :spoiled(ingredient, count) if news.at == 45 => some("{count} {ingredient.name}")
    else => none
  })

  expect spoiled == ["1 cream", "5 ham", "5 bread", "3 onions", "2 potatoes", "5 beef"]

  // Each gives up six minutes after their first try.
  expect week.regulars().map(it => (it.seated_at, it.stage, Int(it.sent_back.size)))
    == [(60, :left(73 + 6), 2), (60, :left(76 + 6), 2), (60, :left(79 + 6), 2)]
  expect time_of_day(service.now) == "8:32" and week.takings() == 152 + 111
  expect service.diners.size == 27 and Set.of(service.diners.map(it => it.guest.name)).size == 27
  expect week.booked().map(it => it.name) == ["Didier", "Félix"]
}

test "regulars who are looked after tip more each evening, and one who settles is replaced" {
  var week = on_wednesday()
  cross_everything_off(edit week)
  play_until(edit week, 70)
  play_out(edit week, [:chalk_up(:soup), :restore(:quiche), :restore(:omelet)])
  expect week.regulars().map(it => it.bill() + it.tip()) == [30, 25, 26]
  expect week.tonights_takings() == -10
  expect week.promises() == ["Paloma Quiche 24", "Jeanne Omelet 24", "Omar Onion soup 24"]

  week.move_on()
  cross_everything_off(edit week)
  play_until(edit week, 70)
  play_out(edit week, [:chalk_up(:quiche), :restore(:soup)])
  expect week.regulars().map(it => it.bill() + it.tip()) == [38, 13, 34]
  expect week.tonights_takings() == 92
  expect week.booked().map(it => "{it.name} {it.promised_tip()}")
    == ["Paloma 32", "Omar 32", "Suki 16"]
}

test "with everything crossed off all week, nobody books, and only Saturday's leftovers are free" {
  var week = Week(), takings = List<Int>()
  for day in week_days {
    expect week.day() == day and not week.is_finished()
    if day == :saturday { expect [0, 1, 7].map(i => week.stock()[i]) == [34, 33, 36] }
    cross_everything_off(edit week)
    play_out(edit week)
    expect week.booked().is_empty()
    takings.push(week.tonights_takings())
    week.move_on()
  }

  expect takings == [-8, -182, -138, -217, -362] and week.takings() == -907
  expect week.is_finished() and week.stock().sum() == 100
}

test "an evening that's under way can be started over but not left, and a finished one stands" {
  var week = on_wednesday()
  week.make(:cross_off(:quiche))
  play_until(edit week, 50)
  week.move_on()
  week.start_over()
  expect week == on_wednesday()
  play_out(edit week)
  week.start_over()
  expect week.takings() == 152 + 111
}

// The model is given only the days' usual plans and the steps of a finished week.
fn expect_the_model_to_agree(week: Week) {
  var last_night: Model? = none, takings = 0, newcomers = 0
  var counted = Portions { came_in: 0, served: 0, trashed: 0, left: 0 }
  for i, run in week.earlier + [week.tonight] {
    usual = week_days[i].night()
    model = Model.played(last_night?.hand_on(usual) else usual, run.steps)
    expect (run.service.now, Tally(run.service).takings()) == (model.now, model.takings())
    expect run.service.diners.map(it => (Guest { ..it.guest, name: "" }, it.choice()?.dish))
      == model.visitors.map(it => (Guest { ..it.guest, name: "" }, it.served))
    expect Set.of(run.service.diners.map(it => it.guest.name)).size == model.visitors.size
    expect entries(week)[i].trashed == model.trash.size

    crates = usual.stock + usual.deliveries.flat_map(it => it.crates)
    plates = model.visitors.filter_map(it => it.served)
    counted.came_in += crates.sum(it => Int(it.count))
    counted.served += plates.sum(dish => Ingredient.all.sum(it => portions(dish, it)))
    counted.trashed += model.trash.size
    counted.left = model.food.size
    takings += model.takings()
    newcomers += model.visitors.count(it => it.guest.evenings_in_a_row == 2)
    last_night = model
  }

  expect week.is_finished() and week.takings() == takings and all_portions(week) == counted

  // Two regulars of one week can have the same name, and each has their own evenings.
  expect regulars_of(week).size == newcomers
  expect regulars_of(week).all(it => it.tips.size == it.last_visit.guest.evenings_in_a_row)
}

fn Week.act_at_random(edit self, edit rng: random.Rng) {
  dish = Dish.all[rng.below(Dish.all.size)]
  moves: List<Step> = [:cross_off(dish), :restore(dish), :star(dish), :chalk_up(dish)]
  match rng.below(10) {
    0 => @open_doors()
    1 => @move_on()
    else => @make(moves.get(rng.below(8)) else :wait)
  }
}

test "a week of random moves matches the plain model" (seed: Int) {
  set_time_limit(240s)
  var rng = random.new(seed), week = Week()
  while not week.is_finished() { week.act_at_random(edit rng) }
  expect_the_model_to_agree(week)
}

test "some run of moves earns all three of the week's hats" {
  week = fine_week()
  expect_the_model_to_agree(week)
  expect week.takings() == 3093 and hats_for(week_goals, week.takings()) == 3
  expect week.regulars().map(it => it.tip()) == [40, 40, 40] and week.booked().is_empty()
}

fn reloaded(week: Week) -> Week? {
  Week.resume(try json.try_decode<WeekSave>(json.encode(week.save())))
}

test "a week comes back just as it was, at any point until it's finished" (seed: Int, length: u8) {
  set_time_limit(240s)
  var rng = random.new(seed), week = Week()
  for _ in 0..6 * Int(length) {
    if rng.below(1000) == 0 { week.start_over() } else { week.act_at_random(edit rng) }
  }

  expect reloaded(week) == if week.is_finished() { none } else { some(week) }
}

// An untouched Tuesday lasts 80 minutes.
fn resumes(earlier: [Size], tonight: Size, has_opened: Bool = true) -> Bool {
  Week.resume(WeekSave {
    earlier: earlier.map(minutes => List.filled(minutes, Step.wait)),
    tonight: List.filled(tonight, Step.wait),
    has_opened,
  }) is not none
}

test "a saved week is dropped if an evening was cut short, ran on, or began with its doors shut" {
  expect resumes([80], 5) and not resumes([79], 5) and not resumes([81], 5)
  expect resumes([], 80) and not resumes([], 81) and not resumes([40, 40], 0)
  expect resumes([80], 0, has_opened: false) and not resumes([80], 1, has_opened: false)
}

test "a saved week that's finished, or goes on to Sunday, is dropped" {
  var save = fine_week().save()
  expect Week.resume(save) is none
  save.earlier.push(replace(edit save.tonight, []))
  expect Week.resume(save) is none
}
