// Two players that need no hands: one who only tidies up after the pantry, and one who plans ahead.
import ./diner { Diner }
import ./menu { Dish }
import ./night { Night }
import ./run { Run, Step }
import ./service { Service }
import ./tally { Tally }

// This player knows every ranking, but makes at most one clever change before each order.
pub fn planned_run(night: Night) -> Run {
  claim result.service.is_over() and identical(result.service.night, night)

  var run = Run(night)
  while not run.service.is_over() {
    if is_order_due(run.service) {
      tidy(edit run)
      outcomes = changes(run.service).map(change => (change, takings_after(copy run, change)))
      best = outcomes.min_by(outcome => -outcome.1) else panic("no change is always a choice")
      for step in best.0 { run.make(step) }
    }

    run.make(:wait)
  }

  run
}

pub fn tidy_takings(take run: Run) -> Int {
  while not run.service.is_over() {
    if is_order_due(run.service) { tidy(edit run) }
    run.make(:wait)
  }

  Tally(run.service).takings()
}

// Crosses off what has run out, restores what's back, and chalks up a substitute when it's dire.
fn tidy(edit run: Run) {
  for dish in Dish.all {
    if not run.service.board.lines.has(dish) { continue }
    step: Step = if run.service.pantry.can_make(dish) { :restore(dish) } else { :cross_off(dish) }
    run.make(step)
  }

  board = run.service.board
  if board.chalk == 0 or board.lines.count(dish => board.offers(dish)) >= 3 { return }
  spare = board.substitutes().first_where(dish => run.service.pantry.can_make(dish)) else return
  run.make(:chalk_up(spare))
}

// The changes that are worth trying, where a substitute has to be the next diner's first wish.
fn changes(service: Service) -> List<List<Step>> {
  due = service.diners.filter(diner => orders_next(diner, service))
  wanted = service.board.substitutes()
    .filter(dish => due.any(it => it.guest.ranking.wishes[0] == :dish(dish)))
  var found: List<List<Step>> = [[]]
  for dish in service.board.lines {
    found.push([:star(dish)])
    found.push([:cross_off(dish)])
    if service.board.chalk == 0 { continue }
    for spare in wanted { found.push([:cross_off(dish), :chalk_up(spare)]) }
  }

  found
}

fn takings_after(take run: Run, change: [Step]) -> Int {
  for step in change { run.make(step) }
  run.make(:wait)
  tidy_takings(run)
}

fn orders_next(diner: Diner, service: Service) -> Bool { diner.stage == :choosing(service.now + 1) }

fn is_order_due(service: Service) -> Bool { service.diners.any(it => orders_next(it, service)) }
