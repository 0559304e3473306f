import test_tabs { BrowserTab, css }
import ./playing { open_for_tuesday, wait_minutes }
import ./rules/clock { time_of_day }

with test_tabs

type Interruption =
  | pause_key
  | carry_on
  | escape_from_starting_over
  | read_the_rules
  | look_away
  | use_the_chalk

// Whatever takes the player away from the tables lasts a minute, which the evening mustn't count.
fn interrupt(tab: BrowserTab, interruption: Interruption) {
  match interruption {
    :pause_key => tab.press("p")
    :use_the_chalk => tab.press("1")
    :carry_on | :escape_from_starting_over => {
      tab.click("Start over")
      wait_minutes(1)
      if interruption == :carry_on { tab.click("Carry on") } else { tab.press("escape") }
    }
    :read_the_rules => {
      tab.click("Read the rules")
      wait_minutes(1)
      tab.click("Got it")
    }
    :look_away => {
      tab.hide()
      wait_minutes(1)
      tab.show()
    }
  }
}

// Every pair of interruptions is tried, both during a pause and with the clock running.
test "a paused evening stays paused until the player resumes it" {
  set_time_limit(120s)
  (starts_running, first) = (each(true, false), Interruption.all[each(0..Interruption.all.size)])
  tab = open_for_tuesday()
  var is_running = true, now = 0
  for second in Interruption.all {
    if is_running != starts_running { tab.press("p") }
    is_running = starts_running
    for step in [first, second] {
      interrupt(tab, step)
      if step == :pause_key { is_running = not is_running }
      if step is :read_the_rules | :look_away { is_running = false }
      wait_minutes(1)
      if is_running { now += 1 }
      expect tab.texts(css("time")) == [time_of_day(now)]
    }
  }
}
