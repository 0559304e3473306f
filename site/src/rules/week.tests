import random
import ./clock { Minute, time_of_day }
import ./diner { Diner }
import ./goals { hats_for }
import ./ledger { Portions, all_portions, entries, regulars_of }
import ./menu { Dish, portions }
import ./model { Model }
import ./outlook
import ./pantry { ice_melts_at }
import ./sample_weeks {
  after_evenings, after_selling_nothing, cross_everything_off, fine_week, on_wednesday, play_out,
  play_until, sell_nothing,
}

fn Week.promises(self) -> List<Text> {
  @booked().map(it => "{it.name} {it.ranking.wishes[0].label()} {it.promised_tip()}")
}

fn Week.stock(self) -> List<Int> {
  Ingredient.all.map(it => Int(@tonight.service.pantry.stock(it)))
}

fn Week.regulars(self) -> List<Diner> {
  @tonight.service.diners.filter(it => it.guest.is_regular())
}

fn Week.tonights_takings(self) -> Int { Tally(@tonight.service).takings() }

fn Week.spoiled_at(self, time: Minute) -> List<Text> {
  @tonight.service.news.filter_map(news => match news.happening {
    :spoiled(ingredient, count) if news.at == time => some("{count} {ingredient.name}")
    else => none
  })
}

fn Week.shelf(self, ingredient: Ingredient) -> List<Minute> {
  @tonight.service.pantry.bin(ingredient).shelf
}

fn Week.on_ice(self, ingredient: Ingredient) -> Int {
  outlook.on_ice(@tonight.service.pantry, ingredient)
}

test "an untouched Tuesday is the usual one, and three of its four pleased diners book" {
  var week = Week()
  expect week.tonight.service.night == Day.tuesday.night()
  play_out(edit week)
  expect week.takings() == 152 and week.stock() == [2, 5, 4, 5, 5, 3, 2, 8, 5]
  expect week.promises() == ["Paloma Quiche 16", "Jeanne Omelet 16", "Omar Onion soup 16"]
  expect week.tonight.service.diners.any(it => it.guest.name == "Inès" and it.is_pleased())
}

test "on an untouched Wednesday the leftovers spoil, and the regulars walk out" {
  var week = on_wednesday()
  expect week.stock() == [18, 14, 9, 9, 12, 11, 14, 16, 13]
  play_out(edit week)
  service = week.tonight.service
  expect week.spoiled_at(45) == ["1 cream", "5 ham", "5 bread", "3 onions", "2 potatoes", "5 beef"]

  // Each gives up six minutes after their first try.
  expect week.regulars().map(it => (it.seated_at, it.stage, Int(it.sent_back.size)))
    == [(60, :left(73 + 6), 2), (60, :left(76 + 6), 2), (60, :left(79 + 6), 2)]
  expect time_of_day(service.now) == "8:32" and week.takings() == 152 + 111
  expect service.diners.size == 27 and Set.of(service.diners.map(it => it.guest.name)).size == 27
  expect week.booked().map(it => it.name) == ["Didier", "Félix"]
}

test "regulars who are looked after tip more each evening, and one who settles is replaced" {
  var week = on_wednesday()
  cross_everything_off(edit week)
  play_until(edit week, 70)
  play_out(edit week, [:chalk_up(:soup), :restore(:quiche), :restore(:omelet)])
  expect week.regulars().map(it => it.bill() + it.tip()) == [30, 25, 26]
  expect week.tonights_takings() == -10
  expect week.promises() == ["Paloma Quiche 24", "Jeanne Omelet 24", "Omar Onion soup 24"]

  week.move_on()
  cross_everything_off(edit week)
  play_until(edit week, 70)
  play_out(edit week, [:chalk_up(:quiche), :restore(:soup)])
  expect week.regulars().map(it => it.bill() + it.tip()) == [38, 13, 34]
  expect week.tonights_takings() == 92
  expect week.booked().map(it => "{it.name} {it.promised_tip()}")
    == ["Paloma 32", "Omar 32", "Suki 16"]
}

test "with everything crossed off all week, nobody books, and only Saturday's leftovers are free" {
  for evenings, day in week_days {
    var week = after_selling_nothing(evenings)
    expect week.day() == day and not week.is_finished()
    if day == :saturday { expect [0, 1, 7].map(i => week.stock()[i]) == [34, 33, 36] }
    sell_nothing(edit week)
    expect week.booked().is_empty()
    expect week.tonights_takings() == [-8, -182, -138, -217, -362][evenings]
  }

  whole = after_selling_nothing(5)
  expect whole.is_finished() and whole.takings() == -907 and whole.stock().sum() == 100
}

test "an evening that's under way can be started over but not left, and a finished one stands" {
  var week = on_wednesday()
  week.make(:cross_off(:quiche))
  play_until(edit week, 50)
  week.move_on()
  week.start_over()
  expect week == on_wednesday()
  play_out(edit week)
  week.start_over()
  expect week.takings() == 152 + 111
}

// The model is given only the days' usual plans, and the ice and the steps of a finished week.
fn expect_the_model_to_agree(week: Week) {
  var last_night: Model? = none, takings = 0, newcomers = 0
  var counted = Portions { came_in: 0, served: 0, trashed: 0, left: 0 }
  for i, run in week.earlier + [week.tonight] {
    usual = week_days[i].night()
    model = last_night?.hand_on(usual, run.service.night.ice, run.steps)
      else Model.played(usual, run.steps)
    expect (run.service.now, Tally(run.service).takings()) == (model.now, model.takings())
    expect run.service.diners.map(it => (Guest { ..it.guest, name: "" }, it.choice()?.dish))
      == model.visitors.map(it => (Guest { ..it.guest, name: "" }, it.served))
    expect Set.of(run.service.diners.map(it => it.guest.name)).size == model.visitors.size
    expect entries(week)[i].trashed == model.trash.size
    expect Ingredient.all.all(
      it => run.service.pantry.stock(it) == model.food.count(portion => portion.ingredient == it)
    )

    crates = usual.stock + usual.deliveries.flat_map(it => it.crates)
    plates = model.visitors.filter_map(it => it.served)
    counted.came_in += crates.sum(it => Int(it.count))
    counted.served += plates.sum(dish => Ingredient.all.sum(it => portions(dish, it)))
    counted.trashed += model.trash.size
    counted.left = model.food.size
    takings += model.takings()
    newcomers += model.visitors.count(it => it.guest.evenings_in_a_row == 2)
    last_night = model
  }

  expect week.is_finished() and week.takings() == takings and all_portions(week) == counted

  // Two regulars of one week can have the same name, and each has their own evenings.
  expect regulars_of(week).size == newcomers
  expect regulars_of(week).all(it => it.tips.size == it.last_visit.guest.evenings_in_a_row)
}

fn Week.act_at_random(edit self, edit rng: random.Rng) {
  dish = Dish.all[rng.below(Dish.all.size)]
  moves: List<Step> = [:cross_off(dish), :restore(dish), :star(dish), :chalk_up(dish)]
  match rng.below(10) {
    0 => @open_doors()
    1 => @move_on()
    else => @make(moves.get(rng.below(8)) else :wait)
  }
}

fn Week.pick_at_random(edit self, edit rng: random.Rng) {
  if Ingredient.all.get(rng.below(2 * Ingredient.all.size)) is some(picked) { @toggle_ice(picked) }
}

test "a week of random moves matches the plain model" (seed: Int, uses_ice: Bool) {
  set_time_limit(240s)
  var rng = random.new(seed), week = Week()
  while not week.is_finished() {
    if uses_ice { week.pick_at_random(edit rng) }
    week.act_at_random(edit rng)
  }

  expect_the_model_to_agree(week)
}

test "some run of moves earns all three of the week's hats" {
  week = fine_week()
  expect_the_model_to_agree(week)
  expect week.takings() == 3093 and hats_for(week_goals, week.takings()) == 3
  expect week.regulars().map(it => it.tip()) == [40, 40, 40] and week.booked().is_empty()
}

fn reloaded(week: Week) -> Week? {
  Week.resume(try json.try_decode<WeekSave>(json.encode(week.save())))
}

test "a week comes back just as it was, at any point until it's finished" (
  seed: Int,
  length: u8,
  uses_ice: Bool,
) {
  set_time_limit(240s)
  var rng = random.new(seed), week = Week()
  for _ in 0..6 * Int(length) {
    if uses_ice { week.pick_at_random(edit rng) }
    if rng.below(1000) == 0 { week.start_over() } else { week.act_at_random(edit rng) }
  }

  expect reloaded(week) == if week.is_finished() { none } else { some(week) }
}

// An untouched Tuesday lasts 80 minutes.
fn resumes(earlier: [Size], tonight: Size, has_opened: Bool = true) -> Bool {
  Week.resume(WeekSave {
    earlier: earlier.map(minutes => List.filled(minutes, Step.wait)),
    tonight: List.filled(tonight, Step.wait),
    has_opened,
  }) is not none
}

test "a saved week is dropped if an evening was cut short, ran on, or began with its doors shut" {
  expect resumes([80], 5) and not resumes([79], 5) and not resumes([81], 5)
  expect resumes([], 80) and not resumes([], 81) and not resumes([40, 40], 0)
  expect resumes([80], 0, has_opened: false) and not resumes([80], 1, has_opened: false)
}

test "a saved week that's finished, or goes on to Sunday, is dropped" {
  var save = fine_week().save()
  expect Week.resume(save) is none
  save.earlier.push(replace(edit save.tonight, []))
  expect Week.resume(save) is none
}

test "a saved week is dropped if it has ice on Tuesday, on a bare shelf or on a day to come" {
  var save = after_evenings([none, :potatoes, none]).save()
  save.ice[3] = :ham
  expect Week.resume(save)?.save() == save
  (day, ingredient) = each((0, Ingredient.beef), (2, :mushrooms), (3, :potatoes), (4, :cream))
  save.ice[day] = ingredient
  expect Week.resume(save) is none
}

test "beef on ice outlasts 7:45, and what Wednesday leaves is due to spoil on Thursday" {
  var week = on_wednesday()
  week.toggle_ice(:beef)
  expect (week.shelf(:beef).size, week.on_ice(:beef)) == (13, 5)
  play_until(edit week, 55)
  expect week.spoiled_at(45) == ["1 cream", "5 ham", "5 bread", "3 onions", "2 potatoes"]
  expect (week.shelf(:beef).size, week.on_ice(:beef)) == (11, 3)
  play_until(edit week, 59)
  expect week.on_ice(:beef) == 0
  play_out(edit week)
  expect week.tonights_takings() == 136 and week.shelf(:beef).size == 7
  week.move_on()
  expect week.ice() is none and week.shelf(:beef).count(time => time == 45) == 7
}

test "picking another ingredient moves the ice, and picking the same one takes it off" {
  var week = on_wednesday()
  for _ in 0..2 { week.toggle_ice(:beef) }
  expect week == on_wednesday()
  for picked in [Ingredient.beef, :potatoes] { week.toggle_ice(picked) }
  expect Ingredient.all.map(it => week.on_ice(it)) == [0, 0, 0, 0, 0, 0, 0, 8, 0]
  play_until(edit week, 45)
  expect week.spoiled_at(45) == ["1 cream", "5 ham", "5 bread", "3 onions", "5 beef"]
  expect week.on_ice(:potatoes) == 2
  play_out(edit week)
  expect week.tonights_takings() == 128
}

test "Saturday's own cream, which spoils at 7:45, is used before the one on ice" {
  var week = after_evenings([none, none, none, none])
  week.toggle_ice(:cream)
  expect week.shelf(:cream) == [45, 45, 45, 45, 45, 45, ice_melts_at]
  play_until(edit week, 46)
  expect week.spoiled_at(45).has("2 cream") and week.shelf(:cream) == [ice_melts_at]
  play_until(edit week, 47)
  expect week.shelf(:cream).is_empty()
  play_out(edit week)
  expect week.tonights_takings() == 376 and week.takings() == 1388
}

test "a week with something on ice every evening counts each portion once" {
  week = after_evenings([none, :potatoes, :beef, :ham, :cream])
  expect entries(week).map(it => it.takings) == [152, 128, 399, 342, 410] and week.takings() == 1431
  expect all_portions(week) == Portions { came_in: 586, served: 402, trashed: 147, left: 37 }
  expect_the_model_to_agree(week)
}

test "what's still on ice at closing goes in the trash, so it isn't carried over twice" {
  var week = on_wednesday()
  week.toggle_ice(:beef)
  cross_everything_off(edit week)
  play_until(edit week, 74)
  expect week.on_ice(:beef) == 5 and week.tonight.service.pantry.bin(:beef).trashed == 0
  play_out(edit week)
  expect week.shelf(:beef) == List.filled(8, pantry.tomorrow)

  // With nothing sold, the trash has all €80 of the leftovers and €48 of mushrooms.
  expect week.tonights_takings() == -80 - 48
}

test "an accident takes what's on ice before what keeps" {
  var week = after_evenings([none, none, none])
  week.toggle_ice(:ham)
  cross_everything_off(edit week)
  play_until(edit week, 78)
  expect (week.shelf(:ham).size, week.on_ice(:ham)) == (16 - 3, 5 - 3)
}

test "the ice can't go where there are no leftovers, or move once the doors are open" {
  var tuesday = Week(), thursday = after_evenings([none, none])
  tuesday.toggle_ice(:beef)
  thursday.toggle_ice(:beef)
  thursday.toggle_ice(:mushrooms)
  expect tuesday == Week() and thursday.ice() == :beef
  thursday.open_doors()
  opened = copy thursday
  for picked in Ingredient.all {
    thursday.toggle_ice(picked)
    expect thursday == opened
  }

  thursday.start_over()
  expect thursday == after_evenings([none, none])
}

test "moving the ice keeps the board as it was set up" (moves: List<Step>, picked: Ingredient) {
  var ice_first = on_wednesday(), ice_last = on_wednesday()
  ice_first.toggle_ice(picked)
  for move in moves {
    ice_first.make(move)
    ice_last.make(move)
  }

  ice_last.toggle_ice(picked)
  expect ice_last == ice_first and ice_last.ice() == picked
}
