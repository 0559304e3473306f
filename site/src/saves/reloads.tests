// What one tab gets back after a reload: first of a single evening, and then of a week.
import test_tabs { css, open_tab, wait }
import ./departures { Navigations }
import ../playing {
  NoNavigations, choose_day, give_up_the_week, open_for_tuesday, open_muted, play_on_to,
  play_the_evening, reach_wednesday, send_everyone_home, start_a_week, wait_for_closing,
  wait_minutes, week_so_far,
}
import ./checks { is_back_at, reload_and_expect_no_change, reload_and_expect_no_week, scene }

with test_tabs, Navigations = NoNavigations {}

test "a reload brings Tuesday back paused, and it ends as it would have" {
  set_time_limit(120s)
  tab = open_for_tuesday()
  for move in ["Cross off Omelet", "Chalk up Soufflé", "Star Quiche"] { tab.click(move) }
  wait_minutes(30)
  if each(false, true) {
    tab.reload()
    wait_minutes(5)
    expect is_back_at(tab, "7:30") and tab.texts(css(".till strong")) == ["€75"]
    expect tab.texts(css(".line .name"))
      == ["Soufflé", "Quiche", "Croque", "Onion soup", "Steak frites"]
    expect tab.attribute("Star Quiche", "aria-pressed") == "true"
    expect ["2 pieces of chalk", "Eggs 2", "Ham 5"].all(words => tab.is_visible(words))
    tab.click("Resume")
  }

  wait_for_closing()
  expect tab.is_visible("Tuesday, closed at 8:21") and tab.texts(css(".total dd")) == ["€228"]
  tab.reload()
  expect tab.is_visible("Open the doors") and tab.is_visible("Your best is €228.")
  expect open_tab("/").is_visible("Open the doors")
}

test "Sunday comes back with the same guests, pantry and goals, until everyone is sent home" {
  set_time_limit(120s)
  tab = open_muted()
  choose_day(tab, "Sunday")
  tab.click("Open the doors")
  wait_minutes(20)
  before = scene(tab)
  tab.reload()
  expect is_back_at(tab, "7:20") and scene(tab) == before
  send_everyone_home(tab)
  tab.reload()
  expect tab.is_visible("Open the doors") and open_tab("/").is_visible("Open the doors")
}

test "moves are kept from before the opening, the last moment and a pause, in their order" {
  tab = open_muted()
  tab.click("Cross off Croque")
  tab.click("Open the doors")
  tab.reload()
  expect is_back_at(tab, "7:00")
  tab.click("Resume")
  wait_minutes(3)
  tab.click("Cross off Steak frites")
  tab.reload()
  tab.click("Cross off Quiche")
  tab.close()

  again = open_tab("/")
  expect is_back_at(again, "7:03")
  for dish in ["Gratin", "Tartine", "Soufflé"] { again.click("Chalk up {dish}") }
  expect again.texts(css(".line .name")) == ["Omelet", "Gratin", "Soufflé", "Onion soup", "Tartine"]
}

test "a reload doesn't keep the pace" {
  tab = open_muted()
  for target in ["Brisk", "Open the doors"] { tab.click(target) }
  wait(600ms * 10)
  tab.reload()
  expect is_back_at(tab, "7:10") and tab.attribute("Steady", "aria-pressed") == "true"
  tab.click("Resume")
  wait(15s)
  expect tab.texts(css("time")) == ["7:20"]
}

test "a single evening isn't kept until its doors have opened" {
  tab = open_muted()
  choose_day(tab, "Friday")
  tab.click("Cross off Steak frites")
  expect tab.count(css(".crossed")) == 1
  tab.reload()
  expect tab.is_visible("Not enough eggs") and tab.is_visible("Open the doors")
  expect tab.count(css(".crossed")) == 0
}

test "a later pause is an ordinary one" {
  tab = open_for_tuesday()
  tab.reload()
  tab.click("Resume")
  tab.click("Pause")
  expect tab.texts(css(".paused")) == ["Paused. You can still use the chalk."]
}

test "a week goes on after a reload at a report, at a briefing or in the rush, and in a new page" {
  set_time_limit(240s)
  first = start_a_week()
  play_the_evening(first)
  reload_and_expect_no_change(first)
  first.click("On to Wednesday")
  play_on_to(first, "Thursday")
  reload_and_expect_no_change(first)
  play_on_to(first, "Friday")
  first.click("Open the doors")
  wait_minutes(65)
  first.reload()
  expect is_back_at(first, "8:05")
  first.click("Resume")
  wait_for_closing()
  first.close()

  second = open_tab("/")
  second.click("On to Saturday")
  play_the_evening(second)
  expect week_so_far(second) == "€1,402"
  reload_and_expect_no_week(second)
}

test "a reload keeps a week's early board, its starting over and its giving up" {
  set_time_limit(120s)
  tab = reach_wednesday()
  tab.click("Cross off Quiche")
  tab.reload()
  tab.click("Open the doors")
  wait_minutes(50)
  expect tab.is_visible("Restore Quiche")
  send_everyone_home(tab)
  tab.reload()
  expect tab.is_visible("Open the doors") and tab.is_visible("Cross off Quiche")
  expect week_so_far(tab) == "€152"
  give_up_the_week(tab)
  reload_and_expect_no_week(tab)
}

test "a reload keeps the ice at a briefing, in the rush and at a report" {
  set_time_limit(240s)
  tab = reach_wednesday()
  tab.click("Potatoes × 8")
  reload_and_expect_no_change(tab)
  expect tab.attribute("Potatoes × 8", "aria-pressed") == "true"
  play_on_to(tab, "Thursday")
  for target in ["Beef × 2", "Open the doors"] { tab.click(target) }
  wait_minutes(50)
  tab.reload()
  expect is_back_at(tab, "7:50") and tab.texts(css("[data-shelf=beef] .outlook p")) == ["2 on ice"]
  tab.click("Resume")
  wait_for_closing()
  for target in ["On to Friday", "Ham × 5"] { tab.click(target) }
  play_the_evening(tab)
  reload_and_expect_no_change(tab)
  expect tab.is_visible("An untouched board would have made €342.")
  for target in ["On to Saturday", "Cream × 1"] { tab.click(target) }
  play_the_evening(tab)
  expect week_so_far(tab) == "€1,431"
}
