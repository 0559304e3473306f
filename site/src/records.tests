import test_tabs { BrowserTab, css, open_tab }
import ./playing {
  NoNavigations, choose_day, cross_everything_off, give_up_the_week, open_for_tuesday, open_muted,
  play_the_evening, reach_wednesday, send_everyone_home, take_up_evening, wait_for_closing,
  wait_for_the_deal, wait_minutes,
}
import ./rules/evening { Luck, EveningSave }
import ./rules/planner { planned_run }
import ./saves/departures { Navigations }

with test_tabs, Navigations = NoNavigations {}

test "a loss is kept as a best until an evening beats it" {
  set_time_limit(120s)
  tab = open_for_tuesday()
  cross_everything_off(tab)
  wait_for_closing()
  tab.click("Play Tuesday again")
  expect tab.is_visible("Your best is −€8.")
  tab.click("Open the doors")
  wait_for_closing()
  tab.reload()
  expect tab.is_visible("Your best is €152.")
}

test "an evening that's abandoned or reloaded leaves no best" {
  tab = open_for_tuesday()
  wait_minutes(25)
  send_everyone_home(tab)
  tab.click("Open the doors")
  wait_minutes(25)
  tab.reload()
  send_everyone_home(tab)
  expect tab.is_visible("Open the doors") and not tab.screen().contains("Your best")
}

test "a week that's given up leaves no best, for itself or for its evenings" {
  set_time_limit(120s)
  tab = reach_wednesday()
  play_the_evening(tab)
  give_up_the_week(tab)
  tab.reload()
  expect tab.texts(css(".whole-week")) == ["Run the week"]
  expect tab.stored(:local, "best-takings") is none
}

test "two tabs that play different days at once each keep their own day's best" {
  set_time_limit(120s)
  first = open_for_tuesday()
  second = open_tab("/")
  send_everyone_home(second)
  choose_day(second, "Wednesday")
  cross_everything_off(second)
  second.click("Open the doors")
  wait_for_closing()
  first.reload()
  expect first.is_visible("Your best is €152.")

  // Twelve mushrooms spoil at 7:55, and the twelve that would turn at 8:30 go at closing.
  choose_day(first, "Wednesday")
  expect first.is_visible("Your best is −€48.")
  choose_day(first, "Thursday")
  expect not first.screen().contains("Your best")
}

test "the doors can still be opened when the saved best is the lowest number there is" {
  tab = open_tab("/")
  tab.store(:local, "best-takings", `{"tuesday":-9223372036854775808}`)
  tab.reload()
  expect tab.is_visible("Open the doors")
    and tab.is_visible("Your best is −€9,223,372,036,854,775,808.")
}

test "bests that were saved while Sunday's goals were fixed keep their amounts and hats" {
  set_time_limit(120s)
  tab = open_muted()
  tab.store(:local, "best-takings", `{"wednesday":441,"saturday":660,"sunday":455}`)
  tab.reload()
  choose_day(tab, "Sunday")
  if each(false, true) {
    tab.click("Open the doors")
    wait_for_closing()
    tab.click("Play Sunday again")
    wait_for_the_deal(tab)
  }

  expect tab.is_visible("Your best is €455.")
  expect Day.all.map(day => tab.count(css("[data-day={day.name}] .earned"))) == [0, 3, 0, 0, 2, 2]
}

// The page takes up a Sunday on which the planner has made so many steps, and plays out the rest.
fn finish_sunday(tab: BrowserTab, luck: Luck, step_count: Size) {
  steps = planned_run(Day.sunday.night(luck)).steps
  take_up_evening(tab, EveningSave { day: :sunday, luck, steps: steps[..step_count] })
  tab.click("Resume")
  wait_for_closing()
}

test "Sunday's best takings and its most hats are saved apart" {
  set_time_limit(240s)
  tab = open_muted()
  tab.store(:local, "best-takings", `{"sunday":455}`)
  for (luck, step_count, takings, hats, kept) in [(819, 77, 440, 3, 455), (10, 52, 470, 1, 470)] {
    finish_sunday(tab, luck, step_count)
    expect tab.texts(css(".total dd")) == ["€{takings}"]
      and tab.count(css(".award .earned")) == hats
    tab.reload()
    choose_day(tab, "Sunday")
    expect tab.is_visible("Your best is €{kept}.")
    expect tab.count(css("[data-day=sunday] .earned")) == 3
  }
}
