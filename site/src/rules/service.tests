import ./pantry { Crate }
import ./samples { guest, night_for }
import ./week { Day }

fn Service.run_until(edit self, time: Minute) {
  while @now < time and not @is_over() { @advance() }
}

fn Service.dishes(self) -> List<Dish?> { @diners.map(diner => diner.choice()?.dish) }

test "the board counts at the moment of choosing, and not before or after" {
  var service = Service(night_for([
    guest("Odile", [:soup, :steak]),
    guest("Remy", [:soup, :steak], browsing_minutes: 11),
  ]))
  service.run_until(10)
  expect service.dishes() == [none, none]
  service.board.cross_off(:soup)
  service.advance()
  service.board.restore(:soup)
  service.board.cross_off(:steak)
  service.run_until(20)
  expect service.dishes() == [some(:steak), some(:soup)]
}

test "when two choose at once, whoever sat first gets the last eggs" {
  var service = Service(night_for([guest("Odile", [:omelet]), guest("Remy", [:quiche])], eggs: 4))
  service.run_until(11)
  expect service.dishes() == [some(:omelet), none]
  expect service.news == [News { at: 11, happening: :sent_back("Remy", :quiche) }]
  expect service.pantry.stock(:eggs) == 1 and service.pantry.stock(:ham) == 10
}

test "eggs can be used from the minute they come, until the minute before they turn" {
  var night =
    night_for([9, 10, 11, 12].map(it => guest("Odile", [:omelet], browsing_minutes: it)), eggs: 0)
  eggs = Crate { ingredient: :eggs, count: 12, spoils_at: 13 }
  night.deliveries.push(Delivery { at: 11, supplier: "The farm", crates: [eggs] })
  var service = Service(night)
  service.run_until(13)
  expect service.dishes() == [none, some(:omelet), some(:omelet), none]
  expect service.pantry.bin(:eggs).trashed == 6
}

test "an accident spares what's reserved" {
  var night = night_for([guest("Odile", [:omelet])], eggs: 5)
  accident = Accident { at: 12, story: "Oops!", ingredient: :eggs, count: 4 }
  night.accidents.push(accident)
  var service = Service(night)
  service.run_until(12)
  expect service.news == [News { at: 12, happening: :dropped(accident, 2) }]
  expect service.dishes() == [some(:omelet)]
}

test "an accident takes the eggs from an order in the same minute" {
  var night = night_for([guest("Odile", [:omelet])], eggs: 4)
  night.accidents.push(Accident { at: 11, story: "Oops!", ingredient: :eggs, count: 2 })
  var service = Service(night)
  service.run_until(11)
  expect service.diners[0].sent_back == [:omelet] and service.pantry.stock(:eggs) == 2
}

test "a seventh party waits for a table, and the evening waits for them" {
  var night = night_for([guest("Odile", [:quiche])], eggs: 20)
  night.parties = List.filled(7, night.parties[0])
  var service = Service(night)
  service.run_until(21)
  expect service.still_to_come() == 1 and service.seated_at(0).is_empty()
  service.advance()
  expect service.still_to_come() == 0 and service.seated_at(0).size == 1
  service.run_until(100)
  expect service.is_over() and service.now == 42
}

type Move = cross_off(Dish) | restore(Dish) | star(Dish) | chalk_up(Dish)

fn make(move: Move, edit board: Board) {
  match move {
    :cross_off(dish) => board.cross_off(dish)
    :restore(dish) => board.restore(dish)
    :star(dish) => board.toggle_star(dish)
    :chalk_up(dish) => board.chalk_up(dish) catch _ {}  // A player can try it, and be refused.
  }
}

// This is a plain model of the kitchen, with all the food in one heap.
data Model { food: List<(Ingredient, Minute)> = [], served: Map<Text, Dish> = Map() }

fn Model.unload(edit self, crates: [Crate]) {
  for crate in crates {
    @food.grow_by(crate.count, (crate.ingredient, crate.spoils_at))
  }

  @food.sort_by(portion => portion.1)
}

fn Model.serve(edit self, diner: Diner, board: Board) {
  wanted = diner.guest.ranking.wishes.filter_map(wish => if wish is :dish(it) {
    some(it)
  } else {
    board.special
  })

  dish = wanted.first_where(it => board.offers(it)) else return
  var rest = copy @food
  for needed in Ingredient.all {
    for _ in 0..portions(dish, needed) {
      _ = rest.remove(rest.find_where(it => it.0 == needed) else return)
    }
  }

  @food = rest
  @served[diner.guest.name] = dish
}

test "a whole evening of random moves matches the plain model" (luck: Int, moves: List<Move>) {
  var service = Service(Day.sunday.night(luck)), model = Model {}
  model.unload(service.night.stock)
  while not service.is_over() {
    now = service.now + 1
    if not moves.is_empty() { make(moves[now % moves.size], edit service.board) }
    for delivery in service.night.deliveries.filter(it => it.at == now) {
      model.unload(delivery.crates)
    }

    model.food.retain(portion => portion.1 > now)
    for diner in service.diners.filter(it => it.stage == :choosing(now)) {
      model.serve(diner, service.board)
    }

    service.advance()
    expect service.dishes() == service.diners.map(diner => model.served.get(diner.guest.name))
    expect Ingredient.all.all(
      it => service.pantry.stock(it) == model.food.count(portion => portion.0 == it)
    )
  }
}
