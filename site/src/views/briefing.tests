import test_tabs { css }
import ../playing { open_for_tuesday, open_muted, wait_for_closing, wait_minutes }

with test_tabs

test "choosing a day brings its story, board, pantry and goals" {
  tab = open_muted()
  expect tab.texts(css(".wanted span")) == ["Quiche", "Omelet", "Soufflé"]
  tab.click(css("[role=tab] span", text: "Friday"))
  expect tab.is_visible("The rugby club") and tab.is_visible("36 still to come")
  expect tab.is_visible("Cross off Gratin") and tab.is_visible("Beef 10")
  expect tab.texts(css(".goal")) == ["€490", "€550", "€600"]
}

test "a board that's set up early survives a click on the same day, and the opening" {
  tab = open_muted()
  tab.click("Cross off Omelet")
  tab.click(css("[role=tab] span", text: "Tuesday"))
  tab.click("Open the doors")
  expect tab.is_visible("Restore Omelet")
}

// Each move is made just after the minute that it names. The star goes to whatever is plentiful,
// and the eggs are kept for the quiche until the farm comes.
const good_tuesday: List<(Int, Text)> = [
  (0, "Cross off Omelet"),
  (0, "Star Steak frites"),
  (22, "Cross off Steak frites"),
  (22, "Chalk up Gratin"),
  (22, "Star Croque"),
  (46, "Cross off Quiche"),
  (55, "Restore Quiche"),
  (58, "Restore Omelet"),
]

// By hand, that sells two steaks, six quiches, a gratin, three soups, three croques and two
// omelets. Idris and Jeanne settle for soup, Oscar makes do, and the bread runs out before Raoul.
test "a well-played evening earns hats, which outlast a worse one and a reload" {
  set_time_limit(120s)
  tab = open_for_tuesday()
  var now = 0
  for (minute, move) in good_tuesday {
    wait_minutes(minute - now)
    now = minute
    tab.click(move)
  }

  wait_for_closing()
  expect tab.texts(css(".receipt dd")) == ["€213", "€{14 * 8 + 2 * 3}", "€0", "€331"]
  expect tab.attribute(css(".award"), "aria-label") == "3 of 3 hats"
    and tab.is_visible("Not a crumb.")
  expect tab.texts(css("[data-verdict=made_do] li")) == ["Oscar"]
    and tab.count(css(".goal.reached")) == 3

  tab.click("Play Tuesday again")
  tab.click("Open the doors")
  wait_for_closing()
  tab.reload()
  expect tab.is_visible("Your best is €331.")
  expect tab.count(css("[data-day=tuesday] .earned")) == 3 and tab.count(css(".earned")) == 3
}

test "the evening still closes if the browser can't save" {
  tab = open_for_tuesday()
  tab.set_storage_full(true)
  wait_for_closing()
  expect tab.is_visible("Closing report")
}

test "Sunday's pantry is different each time" {
  tab = open_muted()
  tab.click(css("[role=tab] span", text: "Sunday"))
  first = tab.texts(css(".shelves b"))
  tab.click(css("[role=tab] span", text: "Friday"))
  tab.click(css("[role=tab] span", text: "Sunday"))
  expect tab.texts(css(".shelves b")) != first
}
