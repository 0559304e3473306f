// What the bistro can cook, and what from. All money is in whole euros.

// `cost` is what a portion loses the bistro if it ends up in the trash.
pub table Ingredient | label: Str  | cost: Int {
  eggs               | "Eggs"      | 1
  cheese             | "Cheese"    | 2
  cream              | "Cream"     | 2
  ham                | "Ham"       | 3
  bread              | "Bread"     | 1
  onions             | "Onions"    | 1
  mushrooms          | "Mushrooms" | 2
  potatoes           | "Potatoes"  | 1
  beef               | "Beef"      | 5
}

pub table Dish | label: Str     | price: Int {
  omelet       | "Omelet"       | 9
  quiche       | "Quiche"       | 14
  souffle      | "Soufflé"      | 15
  croque       | "Croque"       | 11
  soup         | "Onion soup"   | 10
  tartine      | "Tartine"      | 9
  gratin       | "Gratin"       | 12
  steak        | "Steak frites" | 18
  stew         | "Beef stew"    | 15
}

// How many portions of an ingredient go into one plate of a dish.
pub table portions(dish: Dish, ingredient: Ingredient) -> Size {
  :omelet  | :eggs                          => 3
  :omelet  | :mushrooms                     => 1
  :quiche  | :eggs                          => 2
  :quiche  | :cream or :ham                 => 1
  :souffle | :eggs or :cheese               => 2
  :croque  | :bread                         => 2
  :croque  | :cheese or :ham                => 1
  :soup    | :onions                        => 2
  :soup    | :cheese or :bread              => 1
  :tartine | :mushrooms                     => 2
  :tartine | :bread                         => 1
  :gratin  | :potatoes                      => 2
  :gratin  | :cheese or :cream              => 1
  :steak   | :potatoes or :beef             => 2
  :stew    | :onions or :mushrooms or :beef => 1
  _        | _                              => 0
}

pub fn Dish.uses(self, ingredient: Ingredient) -> Bool { portions(self, ingredient) > 0 }

pub fn Dish.ingredients(self) -> List<Ingredient> {
  Ingredient.all.filter(ingredient => @uses(ingredient))
}

// The recipes overlap: every dish competes with another for something.
claim every dish: Dish {
  any rival: Dish {
    rival != dish and any shared: Ingredient { dish.uses(shared) and rival.uses(shared) }
  }
}
