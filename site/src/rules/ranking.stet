// What a diner wants, in order, and what that makes them choose from a board.
import ./board { Board }
import ./menu { Dish }

// "Whatever has the star" can have a place in a ranking. That's how the star steers people, though
// nobody's ranking ever changes.
pub type Wish = dish(Dish) | special

// `place` counts from 0, which is the favorite.
pub data Choice { dish: Dish, place: Size }

pub type Ranking { pub readonly wishes: List<Wish> }
  claim every dish: Dish { @wishes.has(:dish(dish)) }

// Any dishes that `first` leaves out follow it, in the menu's order.
pub fn Ranking.new(first: [Wish]) -> Ranking {
  claim every place in 0..first.size { result.wishes.get(place) == first[place] }

  rest = Dish.all.map(dish => Wish.dish(dish)).filter(wish => not first.has(wish))
  Ranking { wishes: first + rest }
}

pub spec fn grants(board: Board, wish: Wish, dish: Dish) -> Bool {
  board.offers(dish) and (wish == :dish(dish) or (wish == :special and board.special == dish))
}

// The dish is on the board at that place in the ranking, and nothing ranked higher is on the board.
pub spec fn is_best(choice: Choice, ranking: Ranking, board: Board) -> Bool {
  choice.place < ranking.wishes.size
    and grants(board, ranking.wishes[choice.place], choice.dish)
    and every higher in 0..choice.place {
      every dish: Dish { not grants(board, ranking.wishes[higher], dish) }
    }
}

pub fn Ranking.choose(self, board: Board) -> Choice? {
  claim if result is some(choice) { is_best(choice, self, board) }

  // Nobody is left without a choice while there's anything on the board.
  claim (result is none) == every dish: Dish { not board.offers(dish) }

  for place, wish in @wishes {
    dish = wish.dish_on(board) else continue
    if board.offers(dish) { return Choice { dish, place } }
  }

  none
}

// The dish that a wish stands for just now, whether or not it's on offer.
pub fn Wish.dish_on(self, board: Board) -> Dish? {
  match self {
    :dish(dish) => dish
    :special => board.special
  }
}

pub fn Wish.label(self) -> Str {
  match self {
    :dish(dish) => dish.label
    :special => "Special"
  }
}
