fn reloaded(evening: Evening) -> Evening? {
  Evening.resume(try json.try_decode<EveningSave>(json.encode(evening.save())))
}

// The steps repeat, with a minute after each round of them.
test "an evening comes back just as it was, at any point until it's over" (
  day: Day,
  luck: Luck,
  steps: List<Step>,
  count: u8,
) {
  set_time_limit(240s)
  var evening = Evening.deal(day, luck) else return
  round = steps + [Step.wait]
  for i in 0..Int(count) { evening.make(round[i % round.size]) }
  expect reloaded(evening) == if evening.run.service.is_over() { none } else { some(evening) }
}

fn resumes_on_tuesday(steps: [Step]) -> Bool {
  Evening.resume(EveningSave { day: :tuesday, luck: 0, steps }) is not none
}

test "a save with a move that nobody could make is dropped" {
  step = each(Step.cross_off(:stew), Step.restore(:soup), Step.star(:omelet), Step.chalk_up(:soup))
  expect resumes_on_tuesday([:cross_off(:omelet), :wait])
  expect not resumes_on_tuesday([:cross_off(:omelet), step, :wait])
}

test "a save that uses a fourth piece of Tuesday's chalk is dropped" {
  swaps: List<Step> = [:cross_off(:soup), :chalk_up(:stew), :cross_off(:stew), :chalk_up(:soup)]
  expect resumes_on_tuesday(swaps + swaps[..3]) and not resumes_on_tuesday(swaps + swaps)
}

test "a save that reaches closing is dropped" {
  expect [79, 80, 81].map(minutes => resumes_on_tuesday(List.filled(minutes, Step.wait)))
    == [true, false, false]
}

test "a save of a Sunday that would have been dealt again is dropped" {
  expect Evening.resume(EveningSave { day: :sunday, luck: 0, steps: [] }) is not none
  expect Evening.resume(EveningSave { day: :sunday, luck: 3, steps: [] }) is none
}
