// Which game each tab gets: first while several are open, and then once one has been closed.
import test_tabs { BrowserTab, css, open_tab }
import ./departures { Navigations }
import ../playing {
  NoNavigations, choose_day, cross_everything_off, give_up_the_week, open_for_tuesday, play_on_to,
  play_the_evening, reach_wednesday, send_everyone_home, wait_for_closing, wait_minutes,
  week_so_far,
}
import ./checks { is_back_at, reload_and_expect_no_change, scene }

with test_tabs, Navigations = NoNavigations {}

// The second tab takes up the first's Tuesday, and leaves it for a Wednesday.
fn open_two_tabs() -> (BrowserTab, BrowserTab) {
  first = open_for_tuesday()
  wait_minutes(5)
  second = open_tab("/")
  expect is_back_at(second, "7:05")
  second.click("Cross off Quiche")
  send_everyone_home(second)
  choose_day(second, "Wednesday")
  second.click("Open the doors")
  wait_minutes(20)
  for tab in [first, second] { tab.click("Pause") }
  (first, second)
}

test "two tabs each get their own evening back, and a new one gets whichever was played last" {
  set_time_limit(120s)
  (first, second) = open_two_tabs()
  latest = if each(true, false) { first } else { second }
  latest.press("1")
  for tab in [first, second] {
    before = scene(tab)
    tab.reload()
    expect scene(tab) == before and tab.is_visible("Cross off Quiche")
  }

  expect is_back_at(first, "7:25") and is_back_at(second, "7:20")
  expect scene(open_tab("/")) == scene(latest)
}

test "two tabs that play the same week at once go their own ways" {
  set_time_limit(120s)
  first = reach_wednesday()
  second = open_tab("/")
  cross_everything_off(second)
  for tab in [first, second] { tab.click("Open the doors") }
  wait_for_closing()
  for tab in [first, second] { reload_and_expect_no_change(tab) }

  // With nothing sold, the trash has €80 of leftovers and €48 of mushrooms.
  expect week_so_far(first) == "€{152 + 111}" and week_so_far(second) == "€{152 - 80 - 48}"
  first.click("On to Thursday")
  give_up_the_week(second)
  second.reload()
  expect second.is_visible("Run the week") and open_tab("/").is_visible("The cheese is late")
}

test "ending one tab's evening neither forgets another's nor takes it up" {
  set_time_limit(120s)
  (first, second) = open_two_tabs()
  first.close()
  second.click("Resume")
  if each(true, false) { wait_for_closing() } else { send_everyone_home(second) }
  second.reload()
  expect second.is_visible("Open the doors") and is_back_at(open_tab("/"), "7:25")
}

test "an evening that's taken up by a new page and ended there doesn't come back" {
  first = open_for_tuesday()
  wait_minutes(5)
  first.close()
  second = open_tab("/")
  second.reload()
  if each(true, false) { second.click("Cross off Omelet") }
  send_everyone_home(second)
  expect open_tab("/").is_visible("Open the doors")
}

fn is_at_briefing(tab: BrowserTab, day: Str, takings: Str) -> Bool {
  tab.is_visible("Open the doors")
    and tab.texts(css(".progress .current")) == ["{day} Tonight"]
    and week_so_far(tab) == takings
}

test "a week that's taken up after its tab was closed is forgotten when it's given up" {
  set_time_limit(120s)
  reach_wednesday().close()
  second = open_tab("/")
  expect is_at_briefing(second, "Wednesday", "€152")
  if each(true, false) { second.reload() }
  give_up_the_week(second)
  second.close()
  expect open_tab("/").is_visible("Run the week")
}

test "a paused evening outlasts its tab, though its copy was ended in another" {
  set_time_limit(120s)
  first = open_for_tuesday()
  wait_minutes(30)
  first.click("Pause")
  second = open_tab("/")
  second.click("Resume")
  if each(true, false) { wait_for_closing() } else { send_everyone_home(second) }
  for tab in [first, second] { tab.close() }

  third = open_tab("/")
  expect is_back_at(third, "7:30") and third.texts(css(".till strong")) == ["€64"]
}

test "a week that's given up in a second tab outlasts the first, and is forgotten once it's finished" {
  set_time_limit(240s)
  first = reach_wednesday()
  for day in ["Thursday", "Friday"] { play_on_to(first, day) }
  second = open_tab("/")
  give_up_the_week(second)
  second.reload()
  expect second.is_visible("Run the week")
  for tab in each([first, second], [second, first]) { tab.close() }

  third = open_tab("/")
  expect is_at_briefing(third, "Friday", "€675")
  play_on_to(third, "Saturday")
  play_the_evening(third)
  expect week_so_far(third) == "€1,402" and open_tab("/").is_visible("Run the week")
}
