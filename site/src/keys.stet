// The keyboard's shortcuts. Each row of keys follows a part of the board, from its top.
import widgets/shortcuts { Command, Keys }
import ./game
import ./rules/board { Board }
import ./rules/menu { Dish }

const line_keys: List<Keys> = ["1", "2", "3", "4", "5"]
const star_keys: List<Keys> = ["q", "w", "e", "r", "t"]
const substitute_keys: List<Keys> = ["a", "s", "d", "f"]

pub type Move = cross_off_or_restore(Dish) | star(Dish) | chalk_up(Dish) | pause

var listener = shortcuts.Listener()

pub live commands = commands_for(game.tonight.board)

fn commands_for(board: Board) -> List<Command<Move>> {
  var list = List<Command<Move>>()
  for i, dish in board.lines {
    verb = if board.offers(dish) { "Cross off" } else { "Restore" }
    list.push(Command {
      id: :cross_off_or_restore(dish),
      label: "{verb} {dish.label}",
      keys: line_keys[i],
    })
  }

  for i, dish in board.lines {
    list.push(Command { id: :star(dish), label: "Star {dish.label}", keys: star_keys[i] })
  }

  for i, dish in board.substitutes() {
    list.push(Command {
      id: :chalk_up(dish),
      label: "Chalk up {dish.label}",
      keys: substitute_keys[i],
    })
  }

  list.push(Command { id: :pause, label: "Pause or resume", keys: "p" })
  list
}

pub fn press(event: KeyEvent) {
  if game.phase is :dealing | :closed or event.repeat { return }
  match @listener.press(event, @commands) else return {
    :cross_off_or_restore(dish) => game.cross_off_or_restore(dish)
    :star(dish) => game.toggle_star(dish)
    :chalk_up(dish) => game.chalk_up(dish)
    :pause => game.pause_or_resume()
  }
}
