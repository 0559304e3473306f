// What the player can see coming.
import ./clock { Minute }
import ./menu { Dish, Ingredient }
import ./night { Night }
import ./pantry { Pantry, ice_melts_at }
import ./service { Service }

pub data Change { count: Int, at: Minute }

pub type Keeping = perishable | on_ice | until_tomorrow

// How a portion keeps is told by its time to spoil.
pub fn keeping(spoils_at: Minute) -> Keeping {
  if spoils_at == ice_melts_at { return :on_ice }
  if spoils_at < ice_melts_at { :perishable } else { :until_tomorrow }
}

// Each batch on a shelf that's due to spoil tonight and isn't on ice, beginning with the soonest.
pub fn spoilage(pantry: Pantry, ingredient: Ingredient) -> List<Change> {
  shelf = pantry.bin(ingredient).shelf
  var batches = List<Change>()
  for at in shelf {
    if keeping(at) == :perishable and batches.last()?.at != at {
      batches.push(Change { count: shelf.count(time => time == at), at })
    }
  }

  batches
}

pub fn on_ice(pantry: Pantry, ingredient: Ingredient) -> Int {
  pantry.bin(ingredient).shelf.count(time => keeping(time) == :on_ice)
}

pub fn next_delivery(service: Service, ingredient: Ingredient) -> Change? {
  var coming = List<Change>()
  for delivery in service.night.deliveries {
    count = delivery.crates.filter(it => it.ingredient == ingredient).sum(it => Int(it.count))
    if count > 0 and delivery.at > service.now { coming.push(Change { count, at: delivery.at }) }
  }

  coming.min_by(change => change.at)
}

// How many fewer plates of `rival` there would be after one more order of `dish`.
pub fn plates_endangered(pantry: Pantry, dish: Dish, rival: Dish) -> Int {
  var after = copy pantry
  _ = after.reserve(dish)
  pantry.plates_left(rival) - after.plates_left(rival)
}

// The three dishes that are the favorite of the most guests, with the most wanted first.
pub fn most_wanted(night: Night) -> List<Dish> {
  favorites = night.parties.flat_map(party => party.guests.map(guest => guest.ranking.wishes[0]))
  ranked = Dish.all.sorted_by(dish => -favorites.count(wish => wish == :dish(dish)))
  ranked[..3]
}
