import test_tabs { css }
import ../playing {
  NoNavigations, cross_everything_off, play_the_evening, reach_wednesday, send_everyone_home,
  start_a_week, wait_for_closing, wait_minutes,
}
import ../saves/departures { Navigations }

with test_tabs, Navigations = NoNavigations {}

const tuesdays_bookings: List<Text> = [
  "Paloma Quiche €16 tip",
  "Jeanne Omelet €16 tip",
  "Omar Onion soup €16 tip",
]

const tuesdays_leftovers: List<Text> = [
  "Eggs × 2", "Cheese × 5", "Cream × 4", "Ham × 5", "Bread × 5", "Onions × 3", "Mushrooms × 2",
  "Potatoes × 8", "Beef × 5",
]

test "the closing report and the next briefing give the leftovers, and who has booked" {
  set_time_limit(120s)
  tab = start_a_week()
  play_the_evening(tab)
  handed_on = css(".bookings li, .leftovers li")
  expect tab.texts(handed_on) == tuesdays_bookings + tuesdays_leftovers
  tab.click("On to Wednesday")
  expect tab.texts(handed_on) == tuesdays_bookings + tuesdays_leftovers
  expect tab.is_visible("Eggs 18") and tab.is_visible("Beef 13")
  tab.click("Open the doors")
  wait_minutes(50)
  send_everyone_home(tab)
  expect tab.texts(handed_on) == tuesdays_bookings + tuesdays_leftovers
}

test "if nobody has booked, the report and the briefing say so" {
  set_time_limit(120s)
  tab = start_a_week()
  cross_everything_off(tab)
  play_the_evening(tab)
  expect tab.is_visible("Nobody has booked.")
  tab.click("On to Wednesday")
  expect tab.is_visible("Nobody has booked.")
}

test "the regulars are in view until they sit down, and stand out at the table and in the book" {
  set_time_limit(120s)
  tab = reach_wednesday()
  tab.click("Open the doors")
  wait_minutes(59)
  expect tab.texts(css(".room .bookings li")) == tuesdays_bookings
  expect tab.count(css(".regular")) == 0
  wait_minutes(1)
  names: List<Text> = ["Paloma", "Jeanne", "Omar"]
  expect tab.texts(css(".regular .name")) == names
  expect names.map(
    name => tab.attribute(css("[data-diner={name}] .reminder"), "aria-label") else ""
  ) == ["Loves Quiche", "Loves Omelet", "Loves Onion soup"]

  wait_for_closing()
  expect tab.texts(css(".not-returning li")) == names
  expect tab.is_visible("An untouched board would have made €111.")
  var book = tab.texts(css("tbody tr > :first-child"))
  tab.click(css("button", text: "2"))
  book += tab.texts(css("tbody tr > :first-child"))
  expect book.filter(it => it.ends_with("Regular")) == names.map(name => "{name} Regular")
  expect book.size == 27 and Set.of(book.map(it => it.replace(" Regular", ""))).size == 27
}

test "pleased regulars pay what they promised, and promise more" {
  set_time_limit(120s)
  tab = reach_wednesday()
  cross_everything_off(tab)
  tab.click("Open the doors")
  wait_minutes(70)
  for move in ["Chalk up Onion soup", "Restore Quiche", "Restore Omelet"] { tab.click(move) }
  wait_minutes(9)
  expect tab.texts(css(".regular .outcome")) == ["+€30", "+€25", "+€26"]
  wait_for_closing()
  expect tab.texts(css(".total dd")) == ["−€10"] and tab.count(css(".not-returning")) == 0
  expect tab.texts(css(".bookings li")) == tuesdays_bookings.map(it => it.replace("16", "24"))
  expect tab.is_visible("An untouched board would have made €111.")
}
