// The evening that's being played, and the player's moves.
import widgets/toasts
import ./rules/board { Refusal }
import ./rules/menu { Dish }
import ./rules/service { Service }
import ./rules/week { Day }

pub var day = Day.tuesday
pub var tonight = Service(Day.tuesday.night())

pub fn cross_off_or_restore(dish: Dish) {
  if @tonight.board.offers(dish) {
    @tonight.board.cross_off(dish)
  } else {
    @tonight.board.restore(dish)
  }
}

pub fn toggle_star(dish: Dish) { @tonight.board.toggle_star(dish) }

pub fn chalk_up(dish: Dish) {
  @tonight.board.chalk_up(dish) catch refusal { toasts.show(excuse(refusal), duration: 3s) }
}

table excuse(refusal: Refusal) -> Str {
  :already_up   => "That's on the board already."
  :no_chalk     => "You're out of chalk for tonight."
  :no_free_line => "The board is full. Cross a dish off first."
}
