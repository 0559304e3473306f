import random { Rng }
import ./clock { time_of_day }
import ./day { Day }
import ./model { Model, Move }
import ./pantry { Crate, tomorrow }
import ./ranking { Ranking, Wish }
import ./sample_nights { guest, night_for }
import ./tally { Tally, Waste }

fn Service.run_until(edit self, time: Minute) {
  while @now < time and not @is_over() { @advance() }
}

fn Service.dishes(self) -> List<Dish?> { @diners.map(diner => diner.choice()?.dish) }

test "the board counts at the moment of choosing, and not before or after" {
  var service = Service(night_for([
    guest("Odile", [:soup, :steak]),
    guest("Remy", [:soup, :steak], browsing_minutes: 11),
  ]))
  service.run_until(10)
  expect service.dishes() == [none, none]
  service.board.cross_off(:soup)
  service.advance()
  service.board.restore(:soup)
  service.board.cross_off(:steak)
  service.run_until(20)
  expect service.dishes() == [some(:steak), some(:soup)]
}

test "when two choose at once, whoever sat first gets the last eggs" {
  var service = Service(night_for([guest("Odile", [:omelet]), guest("Remy", [:quiche])], eggs: 4))
  service.run_until(11)
  expect service.dishes() == [some(:omelet), none]
  expect service.news == [News { at: 11, happening: :sent_back("Remy", :quiche) }]
  expect service.pantry.stock(:eggs) == 1 and service.pantry.stock(:ham) == 10
}

test "eggs can be used from the minute they come, until the minute before they turn" {
  var night =
    night_for([9, 10, 11, 12].map(it => guest("Odile", [:omelet], browsing_minutes: it)), eggs: 0)
  eggs = Crate { ingredient: :eggs, count: 12, spoils_at: 13 }
  night.deliveries.push(Delivery { at: 11, supplier: "The farm", crates: [eggs] })
  var service = Service(night)
  service.run_until(13)
  expect service.dishes() == [none, some(:omelet), some(:omelet), none]
  expect service.pantry.bin(:eggs).trashed == 6
}

test "an accident spares what's reserved" {
  var night = night_for([guest("Odile", [:omelet])], eggs: 5)
  accident = Accident { at: 12, story: "Oops!", ingredient: :eggs, count: 4 }
  night.accidents.push(accident)
  var service = Service(night)
  service.run_until(12)
  expect service.news == [News { at: 12, happening: :dropped(accident, 2) }]
  expect service.dishes() == [some(:omelet)]
}

test "an accident takes the eggs from an order in the same minute" {
  var night = night_for([guest("Odile", [:omelet])], eggs: 4)
  night.accidents.push(Accident { at: 11, story: "Oops!", ingredient: :eggs, count: 2 })
  var service = Service(night)
  service.run_until(11)
  expect service.diners[0].sent_back == [:omelet] and service.pantry.stock(:eggs) == 2
}

test "a seventh party waits for a table, and the evening waits for them" {
  var night = night_for([guest("Odile", [:quiche])], eggs: 20)
  night.parties = List.filled(7, night.parties[0])
  var service = Service(night)
  service.run_until(21)
  expect service.still_to_come() == 1 and service.seated_at(0).is_empty()
  service.advance()
  expect service.still_to_come() == 0 and service.seated_at(0).size == 1
  service.run_until(100)
  expect service.is_over() and service.now == 42
}

fn Service.cross_everything_off(edit self) {
  for dish in Dish.all { @board.cross_off(dish) }
}

test "turning Wednesday's last guests away closes early, and saves no mushrooms" {
  (turns_away, closes_at) = each((true, "8:26"), (false, "8:32"))
  var service = Service(Day.wednesday.night())
  service.run_until(79)
  if turns_away { service.cross_everything_off() }
  service.run_until(200)
  expect time_of_day(service.now) == closes_at and Tally(service).takings() == 98
  expect Tally(service).trash == [Waste { ingredient: :mushrooms, count: 19 }]
}

test "with nothing sold, the trash is just what was due to spoil tonight" {
  (day, waste, takings) = each(
    (Day.wednesday, Waste { ingredient: :mushrooms, count: 24 }, -48),
    (Day.tuesday, Waste { ingredient: :cream, count: 4 }, -8),
  )
  var service = Service(day.night())
  service.cross_everything_off()
  service.run_until(200)
  expect Tally(service).trash == [waste] and Tally(service).takings() == takings
}

test "closing spares what's reserved or keeps until tomorrow, and happens once" {
  var night = night_for([guest("Odile", [:omelet])], eggs: 2)
  night.stock.push(Crate { ingredient: :eggs, count: 7, spoils_at: tomorrow - 1 })
  var service = Service(night)
  service.run_until(29)
  expect service.pantry.stock(:eggs) == 6
  for _ in 0..3 {
    service.advance()
    eggs = service.pantry.bin(:eggs)
    expect service.is_over() and (eggs.shelf.size, eggs.reserved, eggs.trashed) == (2, 3, 4)
  }
}

test "the shelves are cleared even if the doors close at once, with no guests" {
  var night = Night { ..night_for([]), parties: [], doors_close_at: 0 }
  night.stock.push(Crate { ingredient: :ham, count: 2, spoils_at: 50 })
  var service = Service(night)
  service.run_until(200)
  expect Tally(service).trash == [Waste { ingredient: :ham, count: 2 }]
}

fn make(move: Move, edit board: Board) {
  match move {
    :cross_off(dish) => board.cross_off(dish)
    :restore(dish) => board.restore(dish)
    :star(dish) => board.toggle_star(dish)
    :chalk_up(dish) => board.chalk_up(dish) catch _ {}  // A player can try it, and be refused.
  }
}

fn expect_alike(service: Service, model: Model) {
  expect (service.now, service.is_over()) == (model.now, model.is_over())
  expect service.news == model.news

  board = service.board
  expect board.lines.map(dish => (dish, board.offers(dish)))
    == model.lines.map(line => (line.dish, line.crossed_by is none))
  expect (board.special, Int(board.chalk)) == (model.special(), model.chalk)

  expect service.still_to_come() == model.queue.sum(party => party.guests.size)
  expect service.diners.size == model.visitors.size
  for i, visitor in model.visitors {
    diner = service.diners[i]
    expect diner.guest.name == visitor.guest.name and diner.seat == visitor.seat
    expect visitor.table == if diner.has_gone_home { none } else { some(diner.table) }
    expect (diner.choice()?.dish, diner.verdict()) == (visitor.served, visitor.verdict)
    expect diner.sent_back == visitor.sent_back
  }

  tally = Tally(service)
  expect Ingredient.all.map(it => Int(service.pantry.stock(it)))
    == Ingredient.all.map(it => Int(model.food.count(portion => portion.ingredient == it)))
  expect tally.trash.flat_map(waste => List.filled(waste.count, waste.ingredient))
    == model.trash.sorted_by(it => Int(it))
  expect (tally.sales, tally.tips) == (model.sales, model.tips)
  expect tally.takings() == model.sales + model.tips - model.trash.sum(it => it.cost)
}

// There's a move before each minute, and the moves repeat until closing.
fn play_beside_the_model(night: Night, moves: [Move]) {
  var service = Service(night), model = Model(night)
  expect_alike(service, model)
  while not model.is_over() {
    if not moves.is_empty() {
      move = moves[model.now % moves.size]
      make(move, edit service.board)
      model.make(move)
    }

    service.advance()
    model.pass_a_minute()
    expect_alike(service, model)
  }
}

test "a whole evening of random moves matches the plain model" (
  day: Day,
  luck: Int,
  moves: List<Move>,
) {
  play_beside_the_model(day.night(luck), moves)
}

fn random_crate(edit rng: Rng) -> Crate {
  Crate {
    ingredient: Ingredient.all[rng.below(9)],
    count: u8(rng.below(6)),
    spoils_at: rng.below(60),
  }
}

fn random_guest(name: Str, edit rng: Rng) -> Guest {
  wishes = Dish.all.map(dish => Wish.dish(dish)) + [Wish.special]
  Guest { name, ranking: Ranking(rng.sample(wishes, 6)), browsing_minutes: 1 + rng.below(8) }
}

// The week's evenings seldom have two things happen at once. This one packs orders, deliveries,
// spoilage and accidents into the same few minutes, with little food and often a queue.
fn hectic_night(seed: Int) -> Night {
  var rng = random.new(seed)
  var night = Night {
    board: Board(rng.sample(Dish.all, 5), u8(rng.below(4))),
    stock: List.filled_by(25, _ => random_crate(edit rng)),
    parties: [],
    doors_close_at: rng.below(40),
  }

  for party in 0..rng.below(12) {
    guests = List.filled_by(1 + rng.below(3), seat => random_guest("{party}.{seat}", edit rng))
    night.parties.push(Party { arrives_at: party / 2, guests })
  }

  for _ in 0..12 {
    crates = List.filled_by(rng.below(4), _ => random_crate(edit rng))
    night.deliveries.push(Delivery { at: 1 + rng.below(15), supplier: "The farm", crates })
    ingredient = Ingredient.all[rng.below(9)]
    night.accidents.push(Accident {
      at: 1 + rng.below(15),
      story: "Oops!",
      ingredient,
      count: rng.below(8),
    })
  }

  night
}

test "a hectic evening matches the plain model" (seed: Int, moves: List<Move>) {
  play_beside_the_model(hectic_night(seed), moves)
}
