// How one evening of a week changes the next one's plan, by its leftovers and its regulars.
import ./clock { Minute }
import ./menu { Ingredient }
import ./night { Night }
import ./pantry { Crate, Pantry, end_of_night, good_in, ice_melts_at, portions_in }
import ./regulars { bookings, with_regulars }
import ./service { Service }

pub const leftovers_spoil_at: Minute = 45

pub fn leftovers(pantry: Pantry, ice: Ingredient? = none) -> List<Crate> {
  claim every ingredient: Ingredient { portions_in(result, ingredient) == pantry.stock(ingredient) }
  claim every crate in result {
    crate.spoils_at == if crate.ingredient == ice { end_of_night } else { 45 }
  }

  Ingredient.all.map(ingredient => Crate {
    ingredient,
    count: u8(pantry.stock(ingredient)),
    spoils_at: if ingredient == ice { ice_melts_at } else { leftovers_spoil_at },
  })
}

pub fn carried_into(usual: Night, last_night: Service, ice: Ingredient?) -> Night {
  claim identical(result, Night { ..usual, stock: result.stock, ice, parties: result.parties })
  claim every ingredient: Ingredient {
    portions_in(result.stock, ingredient)
        == portions_in(usual.stock, ingredient) + last_night.pantry.stock(ingredient)
      and good_in(result.stock, ingredient, end_of_night)
        == good_in(usual.stock, ingredient, end_of_night)
  }

  // The ice is on all of one ingredient's leftovers, and changes nothing else's time to spoil.
  claim every ingredient: Ingredient {
    every time: Minute {
      is_good = time < if ingredient == ice { end_of_night } else { 45 }
      good_in(result.stock, ingredient, time)
        == good_in(usual.stock, ingredient, time)
          + if is_good { last_night.pantry.stock(ingredient) } else { 0 }
    }
  }

  Night {
    ..usual,
    stock: usual.stock + leftovers(last_night.pantry, ice: ice),
    ice,
    parties: with_regulars(usual.parties, bookings(last_night.diners)),
  }
}
