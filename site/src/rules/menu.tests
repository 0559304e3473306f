// The claims and the model take the menu as it's written, so this is all that would notice a slip.
test "each dish has its price and its recipe" {
  lines = Dish.all.map(dish => {
    recipe = dish.ingredients().map(it => "{portions(dish, it)} {it.name}")
    "{dish.name} €{dish.price}: {recipe.join(", ")}"
  })

  expect lines == [
    "omelet €9: 3 eggs, 1 mushrooms",
    "quiche €14: 2 eggs, 1 cream, 1 ham",
    "souffle €15: 2 eggs, 2 cheese",
    "croque €11: 1 cheese, 1 ham, 2 bread",
    "soup €10: 1 cheese, 1 bread, 2 onions",
    "tartine €9: 1 bread, 2 mushrooms",
    "gratin €12: 1 cheese, 1 cream, 2 potatoes",
    "steak €18: 2 potatoes, 2 beef",
    "stew €15: 1 onions, 1 mushrooms, 1 beef",
  ]
}

test "each ingredient has its cost" {
  expect Ingredient.all.map(it => "{it.name} €{it.cost}").join(", ")
    == "eggs €1, cheese €2, cream €2, ham €3, bread €1, onions €1, mushrooms €2, potatoes €1, beef €5"
}
