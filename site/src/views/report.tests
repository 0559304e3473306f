import test_tabs { BrowserTab, css }
import ../playing {
  NoNavigations, choose_day, cross_everything_off, open_for_tuesday, open_muted, wait_for_closing,
  wait_minutes,
}
import ../saves/departures { Navigations }

with test_tabs, Navigations = NoNavigations {}

// By hand, an untouched Tuesday sells two soups, three quiches, four omelets and a croque. Idris
// settles, but leaves no tip, since his first omelet was sent back.
test "the report says who got a favorite, who settled and what was thrown out" {
  tab = open_for_tuesday()
  wait_for_closing()
  expect tab.texts(css(".receipt dd")) == ["€109", "€47", "−€4", "€152"]
  expect tab.texts(css(".verdicts h3"))
    == ["4 Got a favorite", "6 Settled", "0 Made do", "8 Walked out", "2 In the trash"]
  expect tab.texts(css("[data-verdict=favorite] li")) == ["Inès", "Omar", "Jeanne", "Paloma"]
  expect tab.texts(css("[data-verdict=settled] li"))
    == ["Odile", "Elodie", "Félix", "Henri", "Idris", "Suki"]
  expect tab.texts(css("[data-verdict=made_do] li")) == ["Nobody."]
  expect tab.texts(css(".trash li")) == ["Cream × 2: €4"]
    and tab.count(css(".trash [data-portion=cream]")) == 2
  expect ["delighted", "content", "cross"].map(mood => tab.count(css("[data-mood={mood}]")))
    == [4, 6, 8]
  expect tab.attribute(css(".award"), "aria-label") == "0 of 3 hats"
  expect tab.is_visible("You were €88 short of the next hat.")
}

test "those who are served the dish that they rank last make do, and look it" {
  tab = open_for_tuesday()
  tab.click("Star Quiche")
  wait_minutes(22)
  expect tab.texts(css("[data-diner=Elodie] .outcome:not(.best)")) == ["+€14"]
  expect tab.count(css("[data-mood=glum]")) == 1
  wait_for_closing()
  expect tab.texts(css(".verdicts h3"))[..4]
    == ["6 Got a favorite", "2 Settled", "2 Made do", "8 Walked out"]
  expect tab.texts(css("[data-verdict=made_do] li")) == ["Elodie", "Henri"]
  expect tab.count(css("[data-verdict=made_do] [data-mood=glum]")) == 2
  expect tab.texts(css(".total dd")) == ["€169"]
}

test "an empty board loses money" {
  tab = open_for_tuesday()
  cross_everything_off(tab)
  wait_for_closing()
  expect tab.texts(css(".receipt dd")) == ["€0", "€0", "−€8", "−€8"]
  expect tab.is_visible("An untouched board would have made €152.")
}

test "the till, the report and the saved best all count what's thrown out at closing, once" {
  set_time_limit(120s)
  tab = open_muted()
  choose_day(tab, "Wednesday")
  tab.click("Open the doors")
  wait_minutes(79)
  cross_everything_off(tab)
  wait_for_closing()
  expect tab.is_visible("Wednesday, closed at 8:26")
  expect tab.texts(css(".trash li")) == ["Mushrooms × 19: €38"]
  expect tab.texts(css(".till strong, .total dd")) == ["€98", "€98"]
  expect tab.is_visible("An untouched board would have made €98.")
  tab.click("Play Wednesday again")
  expect tab.is_visible("Your best is €98.")
}

// With nothing sold, all five shelves of the fridge spoil, and the toast burns.
test "the report lists and charges for every ingredient in Saturday's trash" {
  set_time_limit(120s)
  tab = open_muted()
  choose_day(tab, "Saturday")
  cross_everything_off(tab)
  tab.click("Open the doors")
  wait_for_closing()
  expect tab.texts(css(".trash li")) == [
    "Eggs × 14: €14", "Cheese × 12: €24", "Cream × 6: €12", "Ham × 6: €18", "Bread × 3: €3",
    "Beef × 10: €50",
  ]
  expect tab.texts(css(".verdicts h3"))[3..] == ["44 Walked out", "51 In the trash"]
  expect tab.texts(css(".receipt dd")) == ["€0", "€0", "−€121", "−€121"]
}

test "Sunday's takings are compared with the same Sunday, untouched" {
  set_time_limit(120s)
  tab = open_muted()
  choose_day(tab, "Sunday")
  tab.click("Open the doors")
  wait_for_closing()
  takings = tab.texts(css(".total dd"))[0]
  expect tab.is_visible("An untouched board would have made {takings}.")
}

test "playing again starts from a clean board and a full pantry" {
  set_time_limit(120s)
  tab = open_for_tuesday()
  tab.click("Cross off Omelet")
  tab.click("Chalk up Gratin")
  wait_for_closing()
  tab.click("Play Tuesday again")
  expect tab.texts(css("time, .till strong")) == ["7:00", "€0"] and tab.is_visible("Eggs 10")
  expect tab.is_visible("Cross off Omelet") and tab.is_visible("3 pieces of chalk")
}

test "each day leads to the next, until Sunday" {
  set_time_limit(120s)
  tab = open_for_tuesday()
  for day in ["Wednesday", "Thursday", "Friday", "Saturday", "Sunday"] {
    wait_for_closing()
    tab.click("On to {day}")
    tab.click("Open the doors")
  }

  wait_for_closing()
  expect tab.texts(css(".receipt button")) == ["Play Sunday again"]
}

const no_star = "Wanted the special, and nothing had the star."
const least_liked = "It's the dish they like least."

// The guests whose rows in the book have these words.
fn guests_with(tab: BrowserTab, words: Str) -> List<Text> {
  tab.texts(css("tbody tr")).filter(row => row.contains(words)).map(row => "{row.cut(' ').0}")
}

test "the guest book says who was served the dish that they like least" {
  tab = open_for_tuesday()
  tab.click("Star Quiche")
  wait_for_closing()
  expect guests_with(tab, least_liked) == ["Elodie", "Henri"]
  expect guests_with(tab, "Quiche Made do {least_liked} €14") == ["Elodie", "Henri"]
  expect guests_with(tab, "Quiche Got a favorite €22").has("Odile")
  expect guests_with(tab, no_star).is_empty()
}

test "the guest book says who wanted the special while nothing had the star" {
  tab = open_for_tuesday()

  // The last order is in by now, so this star is too late for anyone.
  wait_minutes(77)
  if each(false, true) { tab.click("Star Quiche") }
  wait_for_closing()
  expect guests_with(tab, no_star) == ["Odile", "Elodie", "Henri", "Suki"]
  expect guests_with(tab, "Settled {no_star}").size == 4
  expect guests_with(tab, least_liked).is_empty()
}

test "the guest book gives away each ranking, and can be sorted" {
  tab = open_for_tuesday()
  wait_for_closing()
  expect tab.count(css("tbody tr")) == 18
  expect tab.texts(css("tbody tr:first-child > :not(:nth-child(3))"))
    == ["Odile", "7:16", "Onion soup", "Settled {no_star}", "€13"]
  expect tab.texts(css("tbody tr:first-child .granted")) == ["Onion soup"]
  expect tab.texts(css("tbody tr:nth-child(12) > :not(:nth-child(3))"))
    == ["Idris", "7:55", "Omelet Sent back: Omelet", "Settled", "€9"]
  expect tab.texts(css("tbody tr:nth-child(12) .granted")) == ["Omelet"]
  tab.click("Guest")
  expect tab.texts(css("tbody tr:first-child > *"))[0] == "Anouk"
}

test "the guest book names each wish, with nothing to point at" {
  tab = open_for_tuesday()
  wait_for_closing()
  expect tab.texts(css("tbody tr:first-child .wishes > *")) == ["Special", "Tartine", "Onion soup"]
}

test "all thirty of Thursday's guests are in the book, over two pages" {
  set_time_limit(120s)
  tab = open_muted()
  choose_day(tab, "Thursday")
  tab.click("Open the doors")
  wait_for_closing()
  expect tab.count(css("tbody tr")) == 25
  tab.click(css("button", text: "2"))
  expect tab.count(css("tbody tr")) == 5
}
