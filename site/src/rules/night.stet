// The plan of an evening: everything that's settled before the doors open.
import ./board { Board }
import ./clock { Minute }
import ./diner { Guest }
import ./menu { Ingredient }
import ./pantry { Crate }

pub data Party { arrives_at: Minute, guests: List<Guest> }
pub data Delivery { at: Minute, supplier: Text, crates: List<Crate> }

// Unlike a delivery, an accident comes with no warning.
pub data Accident { at: Minute, story: Text, ingredient: Ingredient, count: Size }

pub data Night {
  board: Board,
  stock: List<Crate>,
  // The leftovers of this ingredient, which are part of the stock, are on ice.
  ice: Ingredient? = none,
  // These are in the order that they arrive.
  parties: List<Party>,
  deliveries: List<Delivery> = [],
  accidents: List<Accident> = [],
  // The evening goes on after this until the last table has finished.
  doors_close_at: Minute,
}
