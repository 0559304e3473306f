// The chalkboard, which is all that the player controls.
import ./menu { Dish }

pub const line_count = 5

pub type Refusal = already_up | no_chalk | no_free_line

pub type Board {
  pub readonly lines: List<Dish>,
  // These are in the order that they were crossed off.
  crossed: List<Dish> = [],
  pub readonly special: Dish? = none,
  // Each substitute uses up a piece. Crossing off, restoring and starring are free.
  pub readonly chalk: u8,
}
  claim @lines.size == line_count and are_distinct(@lines)
  claim every dish in @crossed { @lines.has(dish) }
  claim are_distinct(@crossed)
  claim if @special is some(dish) { @lines.has(dish) and not @crossed.has(dish) }

fn are_distinct(dishes: [Dish]) -> Bool {
  every later in 0..dishes.size {
    every earlier in 0..later { dishes[earlier] != dishes[later] }
  }
}

pub fn Board.new(lines: [Dish], chalk: u8) -> Board {
  require lines.size == line_count and are_distinct(lines)
  claim result.lines == lines and result.chalk == chalk and result.special is none
  claim every dish: Dish { result.offers(dish) == lines.has(dish) }

  Board { lines, chalk }
}

// Whether a dish is "on the board": written up, and not crossed off.
pub fn Board.offers(self, dish: Dish) -> Bool { @lines.has(dish) and not @crossed.has(dish) }

pub fn Board.substitutes(self) -> List<Dish> { Dish.all.filter(dish => not @lines.has(dish)) }

// The dish whose line the next substitute will take.
pub fn Board.last_crossed(self) -> Dish? { @crossed.last() }

pub fn Board.cross_off(edit self, dish: Dish) {
  claim every other: Dish { @offers(other) == (other != dish and old @offers(other)) }
  claim if old @offers(dish) {
    @crossed == old @crossed + [dish]
  } else {
    identical(self, old self)
  }

  claim @lines == old @lines and @chalk == old @chalk

  // Only the special's own crossing rubs out the star.
  claim if old @special == dish { @special is none } else { @special == old @special }

  if not @offers(dish) { return }
  @crossed.push(dish)
  if @special == dish { @special = none }
}

pub fn Board.restore(edit self, dish: Dish) {
  claim @offers(dish) == @lines.has(dish)
  claim every other: Dish { other == dish or @offers(other) == old @offers(other) }
  claim @crossed == (old @crossed).filter(other => other != dish)
  claim @lines == old @lines and @special == old @special and @chalk == old @chalk

  @crossed.retain(other => other != dish)
}

// Moves the star to a dish that's on offer, or rubs it out if it's there already.
pub fn Board.toggle_star(edit self, dish: Dish) {
  claim identical(self, Board { ..old self, special: @special })
  claim if not @offers(dish) { @special == old @special }
  claim if old @special == dish { @special is none } else if @offers(dish) { @special == dish }

  if not @offers(dish) { return }
  @special = if @special == dish { none } else { dish }
}

// Writes a dish over the one that was crossed off last.
pub fn Board.chalk_up(edit self, dish: Dish) {
  claim succeeds == (not (old @lines).has(dish) and old @chalk > 0 and old @crossed.size > 0)
  claim if fails { identical(self, old self) } else { @chalk == old @chalk - 1 }
  claim if succeeds {
    every other: Dish { @offers(other) == (other == dish or old @offers(other)) }
  }

  claim @special == old @special

  // The other lines stay where they are, and the dish that was crossed off before is next to go.
  claim if succeeds {
    @lines == (old @lines).map(was => if was == (old @crossed).last() { dish } else { was })
      and @crossed == (old @crossed)[..old @crossed.size - 1]
  }

  if @lines.has(dish) { fail Refusal.already_up }
  if @chalk == 0 { fail Refusal.no_chalk }
  erased = @last_crossed() else fail Refusal.no_free_line
  line = @lines.find(erased) else panic("a crossed dish has a line")
  @lines[line] = dish
  @crossed.retain(other => other != erased)
  @chalk -= 1
}
