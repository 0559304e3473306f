type CrowdSize = Int where 0 <= it <= 48

test "a crowd comes in order, in parties that fit a table, and nobody shares a name" (
  seed: Int,
  size: CrowdSize,
) {
  crowd = parties(seed, size, [:quiche], 90)
  expect crowd.all(party => 1 <= party.guests.size <= 3 and 1 <= party.arrives_at <= 90)
  expect crowd == crowd.sorted_by(party => party.arrives_at)
  expect Set.of(crowd.flat_map(party => party.guests.map(it => it.name))).size == size
}

test "the dish that's in demand is the commonest favorite" {
  guests = parties(1, 48, [:gratin], 90).flat_map(party => party.guests)
  expect Dish.all.max_by(dish => guests.count(it => it.ranking.wishes[0] == :dish(dish))) == :gratin
}

test "there's a rush in the middle of the evening" {
  expect [0.0, 0.25, 0.5, 0.75].map(share => arrival(share, 100)) == [1, 31, 50, 68]
}
