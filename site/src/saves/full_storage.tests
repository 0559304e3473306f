// A game that can't be saved plays on, and is lost by a reload.
import test_tabs { css, open_tab }
import ./departures { Navigations }
import ../playing {
  NoNavigations, open_for_tuesday, play_on_to, reach_wednesday, start_a_week, wait_for_closing,
  wait_minutes, week_so_far,
}
import ./checks { reload_and_expect_no_week }

with test_tabs, Navigations = NoNavigations {}

test "if the browser stops saving, the game plays on, and a reload doesn't turn the clock back" {
  tab = open_for_tuesday()
  wait_minutes(5)
  tab.set_storage_full(true)
  tab.click("Cross off Omelet")
  wait_minutes(5)
  expect tab.texts(css("time, .crossed .name")) == ["7:10", "Omelet"]
  tab.reload()
  expect tab.is_visible("Open the doors")
}

test "if the browser stops saving, a week plays on, and a reload doesn't replay an evening" {
  set_time_limit(480s)
  tab = reach_wednesday()
  tab.set_storage_full(true)
  play_on_to(tab, "Thursday")
  expect week_so_far(tab) == "€263"
  reload_and_expect_no_week(tab)
}

test "with full storage, a reload doesn't give the game of another tab" {
  set_time_limit(120s)
  first = start_a_week()
  first.click("Open the doors")
  wait_minutes(10)
  first.click("Pause")
  second = open_tab("/")
  second.click("Cross off Omelet")
  second.close()
  first.click("Resume")
  wait_for_closing()
  first.click("On to Wednesday")
  first.set_storage_full(true)
  first.click("Open the doors")
  wait_minutes(30)
  for _ in 0..2 {
    first.reload()
    expect first.is_visible("Run the week")
  }
}
