import ./sample_nights { guest, night_for }

fn short_run() -> Run { Run(night_for([guest("Odile", [:soup])])) }

test "a run keeps the steps that changed something, and no others" {
  var run = short_run()
  expect run.make(:chalk_up(:stew)) == :no_free_line
  for step in [Step.restore(:soup), :cross_off(:soup), :cross_off(:soup), :star(:soup), :wait] {
    run.make(step)
  }

  for step in [Step.restore(:stew), :chalk_up(:stew), :star(:stew)] { run.make(step) }
  expect run.steps == [:cross_off(:soup), :wait, :chalk_up(:stew), :star(:stew)]
  expect run.service.now == 1 and run.service.board.special == :stew
}

test "nothing can be done after closing" {
  var run = short_run()
  for _ in 0..40 { run.make(:wait) }
  run.make(:cross_off(:soup))
  expect run.steps == List.filled(30, Step.wait) and run.service.board.offers(:soup)
}
