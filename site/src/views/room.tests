import test_tabs { css }
import ../playing {
  NoNavigations, choose_day, cross_everything_off, open_for_tuesday, open_muted, reach_wednesday,
  wait_minutes,
}
import ../saves/departures { Navigations }

with test_tabs, Navigations = NoNavigations {}

test "the first table talks in turn, and each card keeps what was said" {
  tab = open_for_tuesday()
  wait_minutes(2)
  expect tab.texts(css(".dining-table .name")) == ["Odile", "Inès", "Elodie"]
  expect tab.texts(css(".speech b")) == ["special"] and tab.count(css(".reminder")) == 1
  wait_minutes(4)

  // Inès is coy about her quiche.
  expect tab.texts(css(".speech b")) == ["ham"]
  expect tab.attribute(css("[data-diner=Odile] .reminder"), "aria-label") == "Loves Special"
  expect tab.attribute(css("[data-diner=Inès] .reminder"), "aria-label") == "Loves Ham"
  expect tab.attribute(css("[data-diner=Inès] .thought [role=img]"), "aria-label") == "Quiche"
}

// Omar has the second of two seats, and wishes for the soup and then the special.
test "a remark comes from its own diner, and points at their seat" {
  tab = open_for_tuesday()
  wait_minutes(28)
  expect tab.texts(css(`.speech[style*="64%"]`)) == ["Omar: Failing that, the special."]
}

test "every guest of a full house is seen at a table" {
  set_time_limit(120s)
  tab = open_muted()
  choose_day(tab, "Saturday")
  tab.click("Open the doors")
  var seen = Set<Text>()
  for _ in 0..12 {
    wait_minutes(10)
    for name in tab.texts(css(".dining-table .name")) { seen.add(name) }
  }

  expect seen.size == 44
}

test "a dish that's crossed off in the last minute isn't ordered, and restoring it is too late" {
  tab = open_for_tuesday()
  wait_minutes(16)
  expect tab.attribute(css(".imminent"), "aria-label") == "Orders in 1 minute"
  expect tab.attribute(css(".imminent .countdown"), "stroke-dasharray") == "1 15"
  tab.click("Cross off Quiche")
  wait_minutes(1)
  tab.click("Restore Quiche")
  expect tab.attribute(css("[data-diner=Inès] .plate svg"), "aria-label") == "Onion soup"
  expect tab.texts(css(".outcome")) == ["+€13", "+€10"]
}

test "the star steers someone who always has the special" {
  tab = open_for_tuesday()
  tab.click("Star Steak frites")
  wait_minutes(16)
  expect tab.attribute(css(".plate svg"), "aria-label") == "Steak frites"
  expect tab.texts(css(".outcome.best")) == ["+€26"]
}

test "a quiche with no eggs is sent back and uses nothing, and a second loses the diner" {
  tab = open_for_tuesday()
  wait_minutes(39)
  stock = tab.texts(css(".shelves b"))
  wait_minutes(1)
  expect tab.texts(css("[data-diner=Esme] .outcome")) == ["Sent back!"]
  wait_minutes(6)
  expect tab.texts(css("[data-diner=Esme] .outcome")) == ["Walks out!"]
  expect tab.texts(css(".shelves b")) == stock
}

test "the chef calls out the news, and nags about a dish that has run out" {
  tab = open_for_tuesday()
  wait_minutes(37)
  expect tab.texts(css(".call")) == ["I can't make the omelet. Cross it off!"]
  wait_minutes(3)
  expect tab.texts(css(".call")) == ["No more quiche! I sent Esme's order back."]
  tab.click("Cross off Omelet")
  tab.click("Cross off Quiche")
  tab.click("Cross off Steak frites")
  wait_minutes(10)
  expect tab.texts(css(".call")) == ["Pouah! 2 portions of cream spoiled."]
}

test "of the six ingredients that spoil at 7:45 on a week's Wednesday, the chef tells only of one" {
  set_time_limit(120s)
  tab = reach_wednesday()
  tab.click("Open the doors")
  wait_minutes(44)
  expect tab.texts(css(".spoiling")).count(it => it.ends_with("7:45")) == 6
  wait_minutes(1)
  expect tab.texts(css(".call")) == ["Pouah! 5 portions of beef spoiled."]
}

// Esme and Xavier both want quiche, but Esme has only mentioned ham.
test "the board has a heart for each favorite that's been named, until it's ordered" {
  tab = open_for_tuesday()
  wait_minutes(31)
  expect tab.count(css("[data-dish=quiche] .fans svg")) == 1
  expect tab.count(css("[data-dish=soup] .fans svg")) == 1
  wait_minutes(1)
  expect tab.count(css("[data-dish=soup] .fans svg")) == 0
}

test "the board can be changed during a pause" {
  tab = open_for_tuesday()
  tab.click("Pause")
  expect tab.is_visible("Paused. You can still use the chalk.")
  cross_everything_off(tab)
  expect tab.texts(css(".call")) == ["An empty board? They'll all walk out!"]
  tab.click("Resume")
  wait_minutes(16)
  expect tab.texts(css(".outcome")) == ["Walks out!"]
}
