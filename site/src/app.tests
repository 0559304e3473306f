import test_tabs { css }
import ./playing { open_muted, wait_for_closing, wait_minutes }

with test_tabs

test "every screen fits the width of a phone" {
  set_time_limit(240s)
  tab = open_muted()
  tab.resize(360, 760)
  expect not tab.overflows_horizontally(css("html"))
  tab.click("Open the doors")
  wait_minutes(42)
  expect not tab.overflows_horizontally(css("html"))
  wait_for_closing()
  expect not tab.overflows_horizontally(css("html"))
}
