import test_tabs { BrowserTab, css }
import ../playing {
  NoNavigations, choose_day, open_for_tuesday, open_muted, wait_for_closing, wait_for_the_deal,
  wait_minutes,
}
import ../saves/departures { Navigations }

with test_tabs, Navigations = NoNavigations {}

test "choosing a day brings its story, board, pantry and goals" {
  tab = open_muted()
  expect tab.texts(css(".wanted span")) == ["Quiche", "Omelet", "Soufflé"]
  choose_day(tab, "Friday")
  expect tab.is_visible("The rugby club") and tab.is_visible("36 still to come")
  expect tab.is_visible("Cross off Gratin") and tab.is_visible("Beef 10")
  expect tab.texts(css(".goal")) == ["€490", "€550", "€600"]
}

test "a board that's set up early survives a click on the same day, and the opening" {
  tab = open_muted()
  tab.click("Cross off Omelet")
  choose_day(tab, "Tuesday")
  tab.click("Open the doors")
  expect tab.is_visible("Restore Omelet")
}

// Each move is made just after the minute that it names. The star goes to whatever is plentiful,
// and the eggs are kept for the quiche until the farm comes.
const good_tuesday: List<(Int, Text)> = [
  (0, "Cross off Omelet"),
  (0, "Star Steak frites"),
  (22, "Cross off Steak frites"),
  (22, "Chalk up Gratin"),
  (22, "Star Croque"),
  (46, "Cross off Quiche"),
  (55, "Restore Quiche"),
  (58, "Restore Omelet"),
]

fn play_to_closing(tab: BrowserTab, moves: [(Int, Text)]) {
  var now = 0
  for (minute, move) in moves {
    wait_minutes(minute - now)
    now = minute
    tab.click(move)
  }

  wait_for_closing()
}

// By hand, good_tuesday sells two steaks, six quiches, a gratin, three soups, three croques and two
// omelets. Idris and Jeanne settle for soup, Oscar makes do, and the bread runs out before Raoul.
test "a well-played evening earns hats, which outlast a worse one and a reload" {
  set_time_limit(120s)
  tab = open_for_tuesday()
  play_to_closing(tab, good_tuesday)
  expect tab.texts(css(".receipt dd")) == ["€213", "€{14 * 8 + 2 * 3}", "€0", "€331"]
  expect tab.attribute(css(".award"), "aria-label") == "3 of 3 hats"
    and tab.is_visible("Not a crumb.")
  expect tab.texts(css("[data-verdict=made_do] li")) == ["Oscar"]
    and tab.count(css(".goal.reached")) == 3

  tab.click("Play Tuesday again")
  tab.click("Open the doors")
  wait_for_closing()
  tab.reload()
  expect tab.is_visible("Your best is €331.")
  expect tab.count(css("[data-day=tuesday] .earned")) == 3
    and tab.count(css("[data-day] .earned")) == 3
}

test "with one hat, the report says how far off the second was" {
  set_time_limit(120s)
  tab = open_for_tuesday()
  play_to_closing(tab, good_tuesday[..6])
  takings = tab.texts(css(".total dd"))[0].replace("€", "").to_int() else panic("no takings")
  expect tab.attribute(css(".award"), "aria-label") == "1 of 3 hats"
  expect tab.is_visible("You were €{290 - takings} short of the next hat.")
}

test "the evening still closes if the browser can't save" {
  tab = open_for_tuesday()
  tab.set_storage_full(true)
  wait_for_closing()
  expect tab.is_visible("Closing report")
}

test "Sunday's pantry is different each time" {
  tab = open_muted()
  choose_day(tab, "Sunday")
  first = tab.texts(css(".shelves b"))
  choose_day(tab, "Friday")
  choose_day(tab, "Sunday")
  expect tab.texts(css(".shelves b")) != first
}

test "each Sunday has its own goals, which last all evening" {
  set_time_limit(120s)
  tab = open_muted()
  choose_day(tab, "Sunday")
  goals = tab.texts(css(".goal"))
  expect goals.size == 3
  tab.click("Open the doors")
  wait_minutes(40)
  expect tab.texts(css(".goal")) == goals
  wait_for_closing()
  expect tab.texts(css(".goal")) == goals
  expect tab.attribute(css(".award"), "aria-label") == "0 of 3 hats"
  tab.click("Play Sunday again")
  wait_for_the_deal(tab)
  expect tab.count(css(".goal")) == 3 and tab.texts(css(".goal")) != goals
}

test "a phone, whose till has no room for the goals, shows them before the doors open" {
  set_time_limit(120s)
  tab = open_muted()
  choose_day(tab, "Sunday")
  goals = tab.texts(css(".goal"))
  tab.resize(360, 760)
  expect goals.size == 3 and tab.texts(css(".goals > span")) == goals
}

test "the page answers while Sunday is dealt, and a day that's picked meanwhile wins" {
  tab = open_muted()
  tab.click(css("[role=tab] span", text: "Sunday"))
  tab.press("a")
  expect tab.is_visible("The chef is at the market…") and not tab.is_visible("Open the doors")
  expect tab.texts(css(".goal, .line .name, .shelves b, .toast")).is_empty()
  choose_day(tab, "Friday")
  wait_minutes(20)
  expect tab.is_visible("The rugby club") and tab.texts(css(".goal")) == ["€490", "€550", "€600"]
}
