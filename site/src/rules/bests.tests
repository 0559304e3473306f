fn shown(bests: Bests) -> (Int?, Int) { (bests.get("sunday"), most_hats(bests, :sunday)) }

test "Sunday's best takings and its most hats can come from different evenings" {
  var bests = Map<Text, Int>()
  bests["sunday"] = 455
  expect shown(bests) == (some(455), 2)
  add_score(edit bests, :sunday, 440, 3)
  expect shown(bests) == (some(455), 3)
  add_score(edit bests, :sunday, 470, 1)
  expect shown(bests) == (some(470), 3)
}

test "a new Sunday best isn't judged by the old goals, and an old one's hats outlast it" {
  (saved, hats) = each((none, 1), (some(379), 1), (some(450), 2), (some(510), 3))
  var bests = Map<Text, Int>()
  if saved is some(takings) { bests["sunday"] = takings }
  add_score(edit bests, :sunday, 520, 1)
  expect shown(bests) == (some(520), hats)
}
