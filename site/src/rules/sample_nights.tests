// Small evenings for tests, whose outcomes can be worked out by hand.
import ./board { Board }
import ./diner { Browsing, Guest }
import ./menu { Dish, Ingredient }
import ./night { Night, Party }
import ./pantry { Crate }
import ./ranking { Ranking, Wish }

pub fn guest(name: Str, wants: [Dish], browsing_minutes: Browsing = 10) -> Guest {
  Guest { name, ranking: Ranking(wants.map(dish => Wish.dish(dish))), browsing_minutes }
}

pub fn usual_board(chalk: u8 = 2) -> Board {
  Board([:omelet, :quiche, :croque, :soup, :steak], chalk)
}

// One party comes at 7:01. The pantry has ten of everything but eggs.
pub fn night_for(guests: [Guest], eggs: u8 = 10) -> Night {
  Night {
    board: usual_board(),
    stock: Ingredient.all.map(ingredient => Crate {
      ingredient,
      count: if ingredient == :eggs { eggs } else { 10 },
    }),
    parties: [Party { arrives_at: 1, guests }],
    doors_close_at: 30,
  }
}
