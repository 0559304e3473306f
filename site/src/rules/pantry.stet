// The stock of ingredients, and the only ways in which it can change.
import ./clock { Minute }
import ./menu { Dish, Ingredient, portions }

// Food that spoils at this time outlasts any evening.
pub const tomorrow: Minute = 24 * 60
pub const end_of_night: Minute = tomorrow - 1

// Food on ice spoils at this time. So it's good all evening, is taken after all else that spoils
// tonight and before what keeps, and goes in the trash at closing.
pub const ice_melts_at: Minute = end_of_night

pub data Crate { ingredient: Ingredient, count: u8, spoils_at: Minute = tomorrow }

pub spec fn portions_in(crates: [Crate], ingredient: Ingredient) -> Int {
  crates.sum(crate => if crate.ingredient == ingredient { Int(crate.count) } else { 0 })
}

// How many of them will still be good at this time.
pub spec fn good_in(crates: [Crate], ingredient: Ingredient, time: Minute) -> Int {
  crates.sum(it => if it.ingredient == ingredient and it.spoils_at > time {
    Int(it.count)
  } else {
    0
  })
}

pub spec fn good_on_shelf(pantry: Pantry, ingredient: Ingredient, time: Minute) -> Int {
  pantry.bin(ingredient).shelf.count(spoils_at => spoils_at > time)
}

// One ingredient's stock. The shelf has an entry for each portion, which is the time when it
// spoils, so there's no way to write down half a portion or fewer than none.
pub type Bin {
  pub readonly shelf: List<Minute> = [],
  // This is the opening stock, with any leftovers, and the deliveries so far.
  pub readonly received: Int = 0,
  pub readonly reserved: Int = 0,
  pub readonly trashed: Int = 0,
}
  // Every portion that came in is on the shelf, in an order or in the trash.
  claim @received == @shelf.size + @reserved + @trashed
  claim @reserved >= 0 and @trashed >= 0
  // Whatever spoils first is at the front, where the cook reaches first.
  claim every i in 1..@shelf.size { @shelf[i - 1] <= @shelf[i] }

fn Bin.receive(edit self, count: u8, spoils_at: Minute) {
  @shelf.grow_by(count, spoils_at)
  @shelf.sort()
  @received += count
}

fn Bin.reserve(edit self, count: Size) {
  proved require count <= @shelf.size

  @shelf.remove_range(0, count)
  @reserved += count
}

fn Bin.trash(edit self, count: Size) {
  proved require count <= @shelf.size
  claim keeping(@shelf) == min(@shelf.size, keeping(old @shelf))

  proof front_goes_first(@shelf, count)
  @shelf.remove_range(0, count)
  @trashed += count
}

spec fn keeping(shelf: [Minute]) -> Int { shelf.count(spoils_at => spoils_at > end_of_night) }

// Food that keeps until tomorrow is at the back, so it goes only once all the rest has.
proof fn front_goes_first(shelf: [Minute], count: Size) {
  require count <= shelf.size
  require every i in 1..shelf.size { shelf[i - 1] <= shelf[i] }
  claim keeping(shelf[count..]) == min(shelf.size - count, keeping(shelf))
}

// How many of the portions on the shelf will have spoiled by this time.
pub fn Bin.spoiled_by(self, time: Minute) -> Size { @shelf.count(spoils_at => spoils_at <= time) }

pub type Pantry { bins: List<Bin> }
  claim @bins.size == Ingredient.all.size

pub fn Pantry.new(crates: [Crate]) -> Pantry {
  claim every ingredient: Ingredient {
    result.stock(ingredient) == portions_in(crates, ingredient)
      and good_on_shelf(result, ingredient, end_of_night)
        == good_in(crates, ingredient, end_of_night)
      and result.bin(ingredient).reserved == 0
      and result.bin(ingredient).trashed == 0
  }

  var pantry = Pantry { bins: List.filled(Ingredient.all.size, Bin {}) }
  pantry.unload(crates)
  pantry
}

pub fn Pantry.bin(self, ingredient: Ingredient) -> read Bin { @bins[Int(ingredient)] }

pub fn Pantry.stock(self, ingredient: Ingredient) -> Size { @bin(ingredient).shelf.size }

pub fn Pantry.can_make(self, dish: Dish) -> Bool {
  claim result == every needed: Ingredient { @stock(needed) >= portions(dish, needed) }

  Ingredient.all.all(needed => @stock(needed) >= portions(dish, needed))
}

// How many plates of a dish could be made, if nothing else were ordered.
pub fn Pantry.plates_left(self, dish: Dish) -> Int {
  claim every needed: Ingredient { result * portions(dish, needed) <= @stock(needed) }
  claim any needed: Ingredient { (result + 1) * portions(dish, needed) > @stock(needed) }

  plates = dish.ingredients().map(needed => @stock(needed) / portions(dish, needed))
  plates.min() else panic("every dish has an ingredient")
}

pub fn Pantry.receive(edit self, crate: Crate) {
  claim is_permutation(
    @bin(crate.ingredient).shelf,
    (old self).bin(crate.ingredient).shelf + List.filled(crate.count, crate.spoils_at),
  )
  claim @bin(crate.ingredient).trashed == (old self).bin(crate.ingredient).trashed
  claim differ_only_in(old self, self, crate.ingredient)

  @bins[Int(crate.ingredient)].receive(crate.count, crate.spoils_at)
}

pub fn Pantry.unload(edit self, crates: [Crate]) {
  claim every ingredient: Ingredient {
    @stock(ingredient) == old @stock(ingredient) + portions_in(crates, ingredient)
      and @bin(ingredient).reserved == (old self).bin(ingredient).reserved
      and @bin(ingredient).trashed == (old self).bin(ingredient).trashed
  }

  // Each portion keeps its crate's time to spoil.
  claim every ingredient: Ingredient {
    every time: Minute {
      good_on_shelf(self, ingredient, time)
        == good_on_shelf(old self, ingredient, time) + good_in(crates, ingredient, time)
    }
  }

  for crate in crates { @receive(crate) }
}

// Sets aside the whole recipe for one plate, or else returns false and touches nothing.
pub fn Pantry.reserve(edit self, dish: Dish) -> Bool {
  claim result == old @can_make(dish)
  claim if result { has_reserved(old self, self, dish) } else { identical(self, old self) }

  if not @can_make(dish) { return false }
  for needed in Ingredient.all { @bins[Int(needed)].reserve(portions(dish, needed)) }
  true
}

// Exactly one plate's portions have moved from the front of the shelves to the reserve.
pub spec fn has_reserved(before: Pantry, after: Pantry, dish: Dish) -> Bool {
  every needed: Ingredient {
    before.stock(needed) >= portions(dish, needed)
      and after.bin(needed).shelf == before.bin(needed).shelf[portions(dish, needed)..]
      and after.bin(needed).reserved == before.bin(needed).reserved + portions(dish, needed)
      and after.bin(needed).trashed == before.bin(needed).trashed
  }
}

// Throws out as many of `count` portions as there are, and returns how many that was.
pub fn Pantry.throw_out(edit self, ingredient: Ingredient, count: Size) -> Size {
  claim result == min(count, old @stock(ingredient))
  claim @bin(ingredient).shelf == (old self).bin(ingredient).shelf[result..]
  claim good_on_shelf(self, ingredient, end_of_night)
    == min(@stock(ingredient), good_on_shelf(old self, ingredient, end_of_night))
  claim @bin(ingredient).trashed == (old self).bin(ingredient).trashed + result
  claim differ_only_in(old self, self, ingredient)

  lost = min(count, @stock(ingredient))
  @bins[Int(ingredient)].trash(lost)
  lost
}

// Throws out the portions whose time has come, and returns how many there were.
pub fn Pantry.throw_out_spoiled(edit self, ingredient: Ingredient, now: Minute) -> Size {
  claim @bin(ingredient).shelf == (old self).bin(ingredient).shelf.filter(time => time > now)
  claim result == old @stock(ingredient) - @stock(ingredient)
  claim @bin(ingredient).trashed == (old self).bin(ingredient).trashed + result
  claim differ_only_in(old self, self, ingredient)

  @throw_out(ingredient, @bin(ingredient).spoiled_by(now))
}

spec fn differ_only_in(before: Pantry, after: Pantry, ingredient: Ingredient) -> Bool {
  every other: Ingredient {
    other == ingredient or identical(after.bin(other), before.bin(other))
  }
}
