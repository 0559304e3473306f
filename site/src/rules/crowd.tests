type CrowdSize = Int where 0 <= it <= 48

test "a crowd comes in order, in parties that fit a table, and nobody shares a name" (
  seed: Int,
  size: CrowdSize,
) {
  crowd = parties(seed, size, [:quiche], 90)
  expect crowd.all(party => 1 <= party.guests.size <= 3 and 1 <= party.arrives_at <= 90)
  expect crowd == crowd.sorted_by(party => party.arrives_at)
  expect Set.of(crowd.flat_map(party => party.guests.map(it => it.name))).size == size
}

test "the dish that's in demand is the commonest favorite" {
  guests = parties(1, 48, [:gratin], 90).flat_map(party => party.guests)
  expect Dish.all.max_by(dish => guests.count(it => it.ranking.wishes[0] == :dish(dish))) == :gratin
}

test "a ranking has each dish once, and the star first, second or not at all" (
  seed: Int,
  cravings: List<Dish>,
) {
  for someone in parties(seed, 12, cravings, 90).flat_map(party => party.guests) {
    wishes = someone.ranking.wishes
    expect wishes.all(wish => wishes.count(other => other == wish) == 1)
    expect not wishes[2..].has(:special)
  }
}

test "about half the diners wish for whatever has the star" {
  var rng = random.new(1)
  rankings = List.filled_by(1000, _ => ranking([:soup], edit rng))
  expect 450 <= rankings.count(it => it.wishes.has(:special)) <= 550
}

test "there's a rush in the middle of the evening" {
  expect [0.0, 0.25, 0.5, 0.75].map(share => arrival(share, 100)) == [1, 31, 50, 68]
}
