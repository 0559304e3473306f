fn egg_pantry(eggs: u8) -> Pantry {
  Pantry([
    Crate { ingredient: :eggs, count: eggs },
    Crate { ingredient: :mushrooms, count: 5 },
    Crate { ingredient: :cream, count: 5 },
    Crate { ingredient: :ham, count: 3 },
  ])
}

test "an omelet endangers the quiche" {
  var pantry = egg_pantry(4)
  expect pantry.plates_left(:quiche) == 2
  expect pantry.reserve(:omelet)
  expect (pantry.stock(:eggs), pantry.stock(:mushrooms), pantry.stock(:cream)) == (1, 4, 5)
  expect pantry.plates_left(:quiche) == 0
}

test "the scarcest ingredient sets how many plates are left" {
  expect egg_pantry(20).plates_left(:quiche) == 3
}

test "an order that's one egg short uses nothing" {
  var pantry = egg_pantry(2)
  expect not pantry.reserve(:omelet)
  expect pantry == egg_pantry(2)
}

test "the cook uses what spoils first, even if it came last, and what's reserved can't spoil" {
  var pantry = egg_pantry(6)
  pantry.receive(Crate { ingredient: :eggs, count: 4, spoils_at: 30 })
  expect pantry.reserve(:omelet)
  expect pantry.throw_out_spoiled(:eggs, 29) == 0
  expect pantry.throw_out_spoiled(:eggs, 30) == 1
  eggs = pantry.bin(:eggs)
  expect (eggs.shelf.size, eggs.reserved, eggs.trashed) == (6, 3, 1)
}

test "an accident can't lose more than there is" {
  var pantry = egg_pantry(2)
  expect pantry.throw_out(:eggs, 6) == 2
  expect pantry.stock(:eggs) == 0
}

test "spoilage takes all that has turned, and nothing else" (times: List<u8>, now: u8) {
  var pantry = Pantry(times.map(time => Crate { ingredient: :ham, count: 1, spoils_at: time }))
  _ = pantry.throw_out_spoiled(:ham, now)
  expect pantry.bin(:ham).shelf == times.filter(time => time > now).map(time => Int(time)).sorted()
}

test "the plates left are just those that can be reserved" (counts: [u8; 9], dish: Dish) {
  var pantry = Pantry(Ingredient.all.map(it => Crate { ingredient: it, count: counts[Int(it)] }))
  for _ in 0..pantry.plates_left(dish) { expect pantry.reserve(dish) }
  expect not pantry.reserve(dish)
}
