import test_tabs { BrowserTab, css, wait }
import ./playing {
  NoNavigations, choose_day, open_for_tuesday, open_muted, play_on_to, play_the_evening,
  reach_wednesday, start_a_week, wait_for_closing, wait_minutes, week_so_far,
}
import ./rules/clock { time_of_day }
import ./saves/departures { Navigations }

with test_tabs, Navigations = NoNavigations {}

type Interruption =
  | pause_key
  | carry_on
  | escape_from_starting_over
  | read_the_rules
  | look_away
  | use_the_chalk

// Whatever takes the player away from the tables lasts a minute, which the evening mustn't count.
fn interrupt(tab: BrowserTab, interruption: Interruption) {
  match interruption {
    :pause_key => tab.press("p")
    :use_the_chalk => tab.press("1")
    :carry_on | :escape_from_starting_over => {
      tab.click("Start over")
      wait_minutes(1)
      if interruption == :carry_on { tab.click("Carry on") } else { tab.press("escape") }
    }
    :read_the_rules => {
      tab.click("Read the rules")
      wait_minutes(1)
      tab.click("Got it")
    }
    :look_away => {
      tab.hide()
      wait_minutes(1)
      tab.show()
    }
  }
}

// Every pair of interruptions is tried, both during a pause and with the clock running.
test "a paused evening stays paused until the player resumes it" {
  set_time_limit(120s)
  (starts_running, first) = (each(true, false), Interruption.all[each(0..Interruption.all.size)])
  tab = open_for_tuesday()
  var is_running = true, now = 0
  for second in Interruption.all {
    if is_running != starts_running { tab.press("p") }
    is_running = starts_running
    for step in [first, second] {
      interrupt(tab, step)
      if step == :pause_key { is_running = not is_running }
      if step is :read_the_rules | :look_away { is_running = false }
      wait_minutes(1)
      if is_running { now += 1 }
      expect tab.texts(css("time")) == [time_of_day(now)]
    }
  }
}

test "resuming begins the current minute again" {
  tab = open_for_tuesday()
  for _ in 0..5 {
    wait(1s)
    for target in ["Pause", "Resume"] { tab.click(target) }
  }

  expect tab.texts(css("time")) == ["7:00"]
  wait(1500ms)
  expect tab.texts(css("time")) == ["7:01"]
}

test "a week goes from Tuesday to Saturday, and leaves the single evenings as they were" {
  set_time_limit(240s)
  tab = start_a_week()
  for day in ["Wednesday", "Thursday", "Friday", "Saturday"] { play_on_to(tab, day) }
  expect tab.texts(css(".progress li"))
    == ["Tuesday €152", "Wednesday €111", "Thursday €412", "Friday €337", "Saturday Tonight"]
  play_the_evening(tab)
  expect tab.texts(css(".amount")) == ["€390 tonight", "€1,402 this week"]
  expect tab.texts(css(".goal")) == ["€2,000", "€2,600", "€2,800"]
  expect tab.is_visible("The week stands at €1,402.")
  expect tab.count(css(`[aria-label="Closing report"] .award`)) == 0
  expect tab.is_visible("An untouched board would have made €390.")

  tab.click("Back to single evenings")
  for day in ["Saturday", "Friday", "Thursday", "Tuesday", "Wednesday"] {
    choose_day(tab, day)
    expect not tab.screen().contains("Your best is")
  }

  expect tab.is_visible("Eggs 16") and tab.is_visible("24 still to come")
  play_the_evening(tab)
  expect tab.texts(css(".till strong")) == ["€98"] and tab.count(css(".award")) == 1
}

test "starting over in a week replays only the current evening" {
  set_time_limit(120s)
  tab = reach_wednesday()
  briefing = tab.texts(css("header, main"))
  for move in ["Cross off Quiche", "Open the doors"] { tab.click(move) }
  wait_minutes(50)
  playing.send_everyone_home(tab)
  expect tab.texts(css("header, main")) == briefing and tab.is_visible("Cross off Quiche")
  expect tab.is_visible("Eggs 18") and tab.is_visible("27 still to come")
  expect week_so_far(tab) == "€152"
}

test "giving up the week asks first, and the next week starts from nothing" {
  set_time_limit(120s)
  tab = reach_wednesday()
  tab.click("Open the doors")
  tab.click("Give up the week")
  wait_minutes(10)
  tab.click("Carry on")
  wait_minutes(1)
  expect tab.texts(css("time")) == ["7:01"] and week_so_far(tab) == "€152"
  playing.give_up_the_week(tab)
  tab.click("Run the week")
  expect tab.is_visible("Eggs 10") and tab.is_visible("18 still to come")
  expect week_so_far(tab) == "€0"
}

test "backing out of giving up leaves a pause, a report or a briefing as it was" {
  set_time_limit(120s)
  tab = start_a_week()
  tab.click("Open the doors")
  wait_minutes(10)
  for target in ["Pause", "Give up the week", "Carry on"] { tab.click(target) }
  wait(15s)
  expect tab.texts(css("time")) == ["7:10"] and tab.is_visible("Resume")

  tab.click("Resume")
  wait_for_closing()
  for target in ["Give up the week", "Carry on"] { tab.click(target) }
  wait(15s)
  expect tab.is_visible("Closing report") and tab.texts(css(".total dd")) == ["€152"]

  for target in ["On to Wednesday", "Give up the week"] { tab.click(target) }
  tab.press("escape")
  wait(15s)
  expect tab.is_visible("A glut of mushrooms") and tab.is_visible("Open the doors")
  expect tab.texts(css("time")) == ["7:00"] and week_so_far(tab) == "€152"
}

test "a week that's begun while Sunday is being dealt isn't replaced by it" {
  tab = open_muted()
  tab.click(css("[role=tab] span", text: "Sunday"))
  tab.click("Run the week")
  wait_minutes(20)
  expect tab.is_visible("Not enough eggs") and week_so_far(tab) == "€0"
}
