import test_tabs { css }
import ./playing { open_for_tuesday, open_muted, wait_for_closing, wait_minutes }

with test_tabs

test "every screen fits the width of a phone" {
  set_time_limit(240s)
  tab = open_muted()
  tab.resize(360, 760)
  expect not tab.overflows_horizontally(css("html"))
  tab.click("Open the doors")
  wait_minutes(42)
  expect not tab.overflows_horizontally(css("html"))
  wait_for_closing()
  expect not tab.overflows_horizontally(css("html"))
}

test "random clicks in the middle of the rush break nothing" {
  set_time_limit(240s)
  tab = open_for_tuesday()
  wait_minutes(40)
  tab.run_random_steps(60)
}

test "a substitute can be clicked while the toasts that refused it are still up" {
  set_time_limit(240s)
  tab = open_for_tuesday()
  tab.resize(1366, 680)
  for key in ["d", "d", "d", "1"] { tab.press(key) }
  expect tab.bounding_boxes(css(".toast")).size == 3
  tab.click("Chalk up Gratin")
  expect tab.is_visible("Cross off Gratin")
}
