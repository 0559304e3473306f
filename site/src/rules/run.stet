// An evening, together with every step that brought it to where it is.
import ./board { Refusal }
import ./menu { Dish, Ingredient }
import ./night { Night }
import ./pantry { end_of_night, good_in, good_on_shelf, portions_in }
import ./service { Service, delivered_by, deliveries_add_up, is_fresh }

// All that a player can do. `wait` lets a minute pass.
pub type Step = cross_off(Dish) | restore(Dish) | star(Dish) | chalk_up(Dish) | wait

pub type Run { pub readonly service: Service, pub readonly steps: List<Step> = [] }
  // A player who made the same steps would have the same evening, to the last detail.
  claim identical(some(@service), played(@service.night, @steps))
  claim has_just_its_plans_food(@service)

// All that the plan has brought so far came in, and no more of it keeps than the plan allows.
spec fn has_just_its_plans_food(service: Service) -> Bool {
  (stock, pantry) = (service.night.stock, service.pantry)
  if service.now < 0 or (service.is_over() and not is_fresh(pantry, end_of_night)) { return false }
  every ingredient: Ingredient {
    delivered = delivered_by(service.night.deliveries, ingredient, service.now)
    pantry.bin(ingredient).received == portions_in(stock, ingredient) + delivered
      and good_on_shelf(pantry, ingredient, end_of_night)
        <= good_in(stock, ingredient, end_of_night) + delivered
  }
}

spec fn played(night: Night, steps: [Step]) -> Service? {
  last = steps.last() else return at_opening(night)
  after_step(try played(night, steps[..steps.size - 1]), last)
}

// These two are optional only because a proof reads a call that doesn't return as none.
fn at_opening(night: Night) -> Service? { Service(night) }

fn after_step(take service: Service, step: Step) -> Service? {
  _ = apply(step, edit service)
  service
}

pub fn Run.new(night: Night) -> Run {
  prove every ingredient: Ingredient { delivered_by(night.deliveries, ingredient, 0) == 0 }

  Run { service: Service(night) }
}

// A step that would change nothing is left out. If it's a refused substitute, this says why.
pub fn Run.make(edit self, step: Step) -> ignorable Refusal? {
  claim identical(@service.night, old @service.night)

  if not has_effect(step, @service) { return none }
  refusal = apply(step, edit @service)
  if refusal is none { @steps.push(step) }
  refusal
}

fn apply(step: Step, edit service: Service) -> Refusal? {
  claim identical(service.night, old service.night)
  claim result is none or identical(service, old service)
  claim if has_just_its_plans_food(old service) { has_just_its_plans_food(service) }

  match step {
    :cross_off(dish) => service.board.cross_off(dish)
    :restore(dish) => service.board.restore(dish)
    :star(dish) => service.board.toggle_star(dish)
    :chalk_up(dish) => service.board.chalk_up(dish) catch refusal { return refusal }
    :wait => service.advance()
  }

  none
}

fn has_effect(step: Step, service: Service) -> Bool {
  if service.is_over() { return false }
  match step {
    :cross_off(dish) | :star(dish) => service.board.offers(dish)
    :restore(dish) => service.board.lines.has(dish) and not service.board.offers(dish)
    :chalk_up(_) | :wait => true
  }
}
