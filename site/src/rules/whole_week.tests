import ./clock { time_of_day }
import ./diner { Diner }
import ./weeks { cross_everything_off, on_wednesday, play_out, play_until }

fn Week.promises(self) -> List<Text> {
  @booked().map(it => "{it.name} {it.ranking.wishes[0].label()} {it.promised_tip()}")
}

fn Week.stock(self) -> List<Int> {
  Ingredient.all.map(it => Int(@tonight.service.pantry.stock(it)))
}

fn Week.regulars(self) -> List<Diner> {
  @tonight.service.diners.filter(it => it.guest.is_regular())
}

fn Week.tonights_takings(self) -> Int { Tally(@tonight.service).takings() }

test "an untouched Tuesday is the usual one, and three of its four pleased diners book" {
  var week = Week()
  expect week.tonight.service.night == Day.tuesday.night()
  play_out(edit week)
  expect week.takings() == 152 and week.stock() == [2, 5, 4, 5, 5, 3, 2, 8, 5]
  expect week.promises() == ["Paloma Quiche 16", "Jeanne Omelet 16", "Omar Onion soup 16"]
  expect week.tonight.service.diners.any(it => it.guest.name == "Inès" and it.is_pleased())
}

test "on an untouched Wednesday the leftovers spoil, and the regulars walk out" {
  var week = on_wednesday()
  expect week.stock() == [18, 14, 9, 9, 12, 11, 14, 16, 13]
  play_out(edit week)
  service = week.tonight.service
  spoiled = service.news.filter_map(news => match news.happening {
    :spoiled(ingredient, count) if news.at == 45 => some("{count} {ingredient.name}")
    else => none
  })

  expect spoiled == ["1 cream", "5 ham", "5 bread", "3 onions", "2 potatoes", "5 beef"]

  // Each gives up six minutes after their first try.
  expect week.regulars().map(it => (it.seated_at, it.stage, Int(it.sent_back.size)))
    == [(60, :left(73 + 6), 2), (60, :left(76 + 6), 2), (60, :left(79 + 6), 2)]
  expect time_of_day(service.now) == "8:32" and week.takings() == 152 + 111
  expect service.diners.size == 27 and Set.of(service.diners.map(it => it.guest.name)).size == 27
  expect week.booked().map(it => it.name) == ["Didier", "Félix"]
}

test "regulars who are looked after tip more each evening, and one who settles is replaced" {
  var week = on_wednesday()
  cross_everything_off(edit week)
  play_until(edit week, 70)
  play_out(edit week, [:chalk_up(:soup), :restore(:quiche), :restore(:omelet)])
  expect week.regulars().map(it => it.bill() + it.tip()) == [30, 25, 26]
  expect week.tonights_takings() == -10
  expect week.promises() == ["Paloma Quiche 24", "Jeanne Omelet 24", "Omar Onion soup 24"]

  week.move_on()
  cross_everything_off(edit week)
  play_until(edit week, 70)
  play_out(edit week, [:chalk_up(:quiche), :restore(:soup)])
  expect week.regulars().map(it => it.bill() + it.tip()) == [38, 13, 34]
  expect week.tonights_takings() == 92
  expect week.booked().map(it => "{it.name} {it.promised_tip()}")
    == ["Paloma 32", "Omar 32", "Suki 16"]
}

test "with everything crossed off all week, nobody books, and only Saturday's leftovers are free" {
  var week = Week(), takings = List<Int>()
  for day in week_days {
    expect week.day() == day and not week.is_finished()
    if day == :saturday { expect [0, 1, 7].map(i => week.stock()[i]) == [34, 33, 36] }
    cross_everything_off(edit week)
    play_out(edit week)
    expect week.booked().is_empty()
    takings.push(week.tonights_takings())
    week.move_on()
  }

  expect takings == [-8, -182, -138, -217, -362] and week.takings() == -907
  expect week.is_finished() and week.stock().sum() == 100
}

test "an evening that's under way can be started over but not left, and a finished one stands" {
  var week = on_wednesday()
  week.make(:cross_off(:quiche))
  play_until(edit week, 50)
  week.move_on()
  week.start_over()
  expect week == on_wednesday()
  play_out(edit week)
  week.start_over()
  expect week.takings() == 152 + 111
}
