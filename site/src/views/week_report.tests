import test_tabs { BrowserTab, css }
import ../playing {
  NoNavigations, give_up_the_week, open_muted, play_on_to, play_the_evening, start_a_week,
  take_up_at_last_minute, wait_for_closing, week_so_far,
}
import ../rules/sample_weeks { after_evenings, after_selling_nothing, fine_week }
import ../rules/week { Week }
import ../saves/departures { Navigations }

with test_tabs, Navigations = NoNavigations {}

test "after Saturday comes the week's report, and the browser keeps its total" {
  set_time_limit(240s)
  tab = start_a_week()
  for day in ["Wednesday", "Thursday", "Friday", "Saturday"] { play_on_to(tab, day) }
  play_the_evening(tab)
  expect tab.is_focused(css("h2", text: "The week's report"))
  expect tab.texts(css(".days tbody tr")) == [
    "Tuesday €152 4 8 2",
    "Wednesday €111 2 14 42",
    "Thursday €412 16 7 27",
    "Friday €337 9 15 21",
    "Saturday €390 14 18 60",
  ]
  expect tab.texts(css(".portions li")) == ["586 came in", "398 served", "152 trashed", "36 left"]
  expect tab.texts(css(".regulars li"))[0]
    == "Paloma: 2 evenings, €8 in tips Tuesday €8, Wednesday €0"
  expect tab.texts(css(".total dd")) == ["€1,402", "€390"]
  expect tab.attribute(css(".award"), "aria-label") == "0 of 3 hats"
  expect tab.is_visible("You were €598 short of the next hat.")
  expect tab.is_visible("Nobody books on Saturday.") and not tab.is_visible("Give up the week")
  tab.reload()
  expect tab.is_visible("Best week €1,402")
}

fn finish(tab: BrowserTab, week: Week) {
  take_up_at_last_minute(tab, week)
  tab.click("Resume")
  wait_for_closing()
}

test "running the week again starts from nothing, and keeps the best week" {
  set_time_limit(120s)
  tab = open_muted()
  finish(tab, after_evenings([none, none, none, none, :onions]))
  tab.click("Run the week again")
  if each(false, true) { tab.reload() }
  expect tab.texts(css(".progress .current")) == ["Tuesday Tonight"] and week_so_far(tab) == "€0"
  expect tab.is_visible("Open the doors") and tab.is_visible("Eggs 10")
  expect tab.is_visible("18 still to come") and tab.count(css(".bookings")) == 0
  give_up_the_week(tab)
  expect tab.is_visible("Best week €1,402")
}

test "a fine week earns three hats, which outlast a worse week, and gives none to its days" {
  set_time_limit(240s)
  tab = open_muted()
  finish(tab, fine_week())
  expect tab.attribute(css(".award"), "aria-label") == "3 of 3 hats"
  expect tab.texts(css(".regulars li")).map(it => it.contains("5 evenings, €120 in tips"))
    == [true, true, true]
  finish(tab, after_selling_nothing(5))
  expect tab.texts(css(".total dd"))[0] == "−€907" and tab.is_visible("Nobody booked all week.")
  expect tab.texts(css(".portions li")) == ["586 came in", "0 served", "486 trashed", "100 left"]
  tab.click("Back to single evenings")
  expect tab.is_visible("Best week €3,093") and tab.count(css(".whole-week .earned")) == 3
  expect tab.count(css("[data-day] .earned")) == 0
}
