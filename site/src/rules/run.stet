// An evening, together with every step that brought it to where it is.
import ./board { Refusal }
import ./menu { Dish }
import ./night { Night }
import ./service { Service }

// All that a player can do. `wait` lets a minute pass.
pub type Step = cross_off(Dish) | restore(Dish) | star(Dish) | chalk_up(Dish) | wait

// Only `make` changes a Run, so a player could repeat any that there is.
pub type Run { pub readonly service: Service, pub readonly steps: List<Step> = [] }

pub fn Run.new(night: Night) -> Run { Run { service: Service(night) } }

// A step that would change nothing is left out. If it's a refused substitute, this says why.
pub fn Run.make(edit self, step: Step) -> ignorable Refusal? {
  if not has_effect(step, @service) { return none }
  match step {
    :cross_off(dish) => @service.board.cross_off(dish)
    :restore(dish) => @service.board.restore(dish)
    :star(dish) => @service.board.toggle_star(dish)
    :chalk_up(dish) => @service.board.chalk_up(dish) catch refusal { return refusal }
    :wait => @service.advance()
  }

  @steps.push(step)
  none
}

fn has_effect(step: Step, service: Service) -> Bool {
  if service.is_over() { return false }
  match step {
    :cross_off(dish) | :star(dish) => service.board.offers(dish)
    :restore(dish) => service.board.lines.has(dish) and not service.board.offers(dish)
    :chalk_up(_) | :wait => true
  }
}
