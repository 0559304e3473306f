// Three kinds of player show that the goals are fair: one who does nothing, one who only tidies up
// after the pantry, and one who plans ahead.
import ./service { Service }
import ./tally { Tally, untouched_takings }

// Crosses off what has run out, restores what's back, and chalks up a substitute when it's dire.
fn tidy(edit service: Service) {
  for dish in Dish.all {
    if service.pantry.can_make(dish) {
      service.board.restore(dish)
    } else {
      service.board.cross_off(dish)
    }
  }

  if Dish.all.count(dish => service.board.offers(dish)) >= 3 { return }
  spare = service.board.substitutes().first_where(dish => service.pantry.can_make(dish)) else return
  if service.board.chalk > 0 { service.board.chalk_up(spare) }
}

fn is_order_due(service: Service) -> Bool {
  service.diners.any(diner => diner.stage == :choosing(service.now + 1))
}

fn tidy_takings(take service: Service) -> Int {
  while not service.is_over() {
    if is_order_due(service) { tidy(edit service) }
    service.advance()
  }

  Tally(service).takings()
}

// The boards that are one change away, where a substitute has to be the next diner's first wish.
fn nearby_boards(service: Service) -> List<Board> {
  due = service.diners.filter(diner => diner.stage == :choosing(service.now + 1))
  wanted = service.board.substitutes()
    .filter(dish => due.any(it => it.guest.ranking.wishes[0] == :dish(dish)))
  var boards: List<Board> = [service.board]
  for dish in service.board.lines {
    var starred = service.board, crossed = service.board
    starred.toggle_star(dish)
    crossed.cross_off(dish)
    boards.extend([starred, crossed])
    if crossed.chalk == 0 { continue }
    for spare in wanted {
      var swapped = crossed
      swapped.chalk_up(spare)
      boards.push(swapped)
    }
  }

  boards
}

fn takings_after(take service: Service, board: Board) -> Int {
  service.board = board
  service.advance()
  tidy_takings(service)
}

// This player knows every ranking, but makes at most one clever change before each order.
fn planned_takings(take service: Service) -> Int {
  while not service.is_over() {
    if is_order_due(service) {
      tidy(edit service)
      outcomes = nearby_boards(service).map(board => (board, takings_after(service, board)))
      best = outcomes.min_by(outcome => -outcome.1) else panic("no boards")
      service.board = best.0
    }

    service.advance()
  }

  Tally(service).takings()
}

test "doing nothing earns no hat, tidying one and planning three" {
  set_time_limit(120s)
  day = each(Day.tuesday, Day.wednesday, Day.thursday, Day.friday, Day.saturday)
  expect day.hats_for(untouched_takings(day.night())) == 0
  expect day.hats_for(tidy_takings(Service(day.night()))) == 1
  expect day.hats_for(planned_takings(Service(day.night()))) == 3
}

test "any Sunday ends, with a verdict from all thirty guests" (luck: Int) {
  var service = Service(Day.sunday.night(luck))
  for _ in 0..200 { service.advance() }
  expect service.is_over()
  expect service.diners.count(diner => diner.verdict() is not none) == 30
}

test "Tuesday to Saturday are the same whatever the luck" (luck: Int) {
  expect Day.all.all(day => day == :sunday or day.night(luck) == day.night())
}

test "Sunday has a new board, pantry and crowd each time" {
  (one, another) = (Day.sunday.night(1), Day.sunday.night(2))
  expect one.board != another.board and one.stock != another.stock
  expect one.parties != another.parties
}

// The first minute that's played is 7:01, so anything that was planned for 7:00 would never happen.
test "every delivery and accident is planned for while the doors are open" (day: Day, luck: Int) {
  night = day.night(luck)
  times = night.deliveries.map(it => it.at) + night.accidents.map(it => it.at)
  expect times.all(time => 1 <= time <= night.doors_close_at)
}

test "the stories give the right times for the late deliveries" {
  for (day, supplier) in [(Day.tuesday, "The farm"), (Day.thursday, "The cheesemonger")] {
    late = day.night().deliveries.first_where(it => it.supplier == supplier) else panic("no van")
    expect story(day).contains(clock.time_of_day(late.at))
  }
}

expect [239, 240, 329, 330].map(takings => Day.tuesday.hats_for(takings)) == [0, 1, 2, 3]
