import random
import test_tabs { BrowserTab, css, open_tab }
import ../playing {
  NoNavigations, choose_day, expect_full_shelves_to_fit, open_for_tuesday, open_muted, play_on_to,
  reach_wednesday, start_a_week, wait_minutes,
}
import ../rules/menu { Dish }
import ../saves/departures { Navigations }

with test_tabs, Navigations = NoNavigations {}

test "a soup, a quiche and an omelet come off the shelves" {
  tab = open_for_tuesday()
  expect tab.texts(css(".shelves b")).join(" ") == "10 8 9 9 9 7 6 8 5"
  wait_minutes(22)
  expect tab.texts(css(".shelves b")).join(" ") == "5 7 8 8 8 5 5 8 5"
  expect tab.count(css("[data-shelf=eggs] [data-portion=eggs]")) == 5
}

test "spoilage and deliveries happen when the shelves said they would" {
  tab = open_for_tuesday()
  expect tab.texts(css(".outlook p")) == ["+10 at 7:55", "4 spoil 7:50"]
  expect tab.count(css(".perishable")) == 4 and tab.count(css(".urgent")) == 0
  wait_minutes(49)
  expect tab.texts(css(".shelves .urgent")) == ["2 spoil 7:50"] and tab.is_visible("Cream 7")
  expect tab.texts(css(".bare .label")) == ["Eggs 0"]
    and tab.count(css("#recipe-quiche .missing")) == 2
  wait_minutes(1)
  expect tab.is_visible("Cream 5")
  wait_minutes(5)

  // Idris has three of the new eggs at once.
  expect tab.is_visible("Eggs 7") and tab.count(css(".outlook p")) == 0
}

test "pointing at the omelet shows what it uses, and what that costs the other dishes" {
  tab = open_tab("/")
  tab.hover("Cross off Omelet")
  expect tab.texts(css(".needed .label")) == ["Eggs 10", "Mushrooms 6"]
  expect tab.texts(css(".line .plates")) == ["3 left", "5 → 3", "4 left", "3 left", "2 left"]
  tab.hover("Brisk")
  expect tab.count(css(".needed")) == 0 and tab.count(css("mark")) == 0
}

test "clicking one dish after another still shows what the second uses" {
  tab = open_for_tuesday()
  tab.click("Cross off Quiche")
  tab.click("Cross off Omelet")
  expect tab.texts(css(".needed .label")) == ["Eggs 10", "Mushrooms 6"]
}

test "a substitute that's chalked up with Enter leaves nothing highlighted" {
  tab = open_for_tuesday()
  tab.press("1")
  tab.focus("Star Steak frites")
  tab.press("tab")
  expect tab.texts(css(".needed .label")) == ["Eggs 10", "Cheese 8"]
  tab.press("enter")
  expect tab.count(css(".needed")) == 0 and tab.count(css("mark")) == 0
}

fn dishes_in(tab: BrowserTab, selector: Str) -> List<Dish> {
  labels = tab.texts(css("{selector} .name"))
  Dish.all.filter(dish => labels.has(dish.label))
}

test "the shelves light up for the dish that's pointed at or tabbed to, while it's there" {
  set_time_limit(120s)
  var rng = random.new(each(0..6))
  tab = open_muted()

  // Saturday has the most chalk.
  choose_day(tab, "Saturday")
  for _ in 0..12 {
    dish = Dish.all[rng.below(Dish.all.size)]
    entry = css("[data-dish={dish.name}] .entry")
    was_up = dishes_in(tab, ".line").has(dish)
    tab.hover("Brisk")
    if rng.below(2) == 0 {
      if rng.below(2) == 0 { tab.hover(entry) } else { tab.click(entry) }
    } else {
      tab.focus(entry)
      for key in ["shift+tab", "tab"] { tab.press(key) }
      if rng.below(2) == 0 { tab.press("enter") }
    }

    // Once a dish is chalked up or written over, another may be under the pointer in its place.
    var has_moved = dishes_in(tab, ".line").has(dish) != was_up
    for key in ["{1 + rng.below(5)}", ["a", "s", "d", "f", "q", "w"][rng.below(6)]] {
      tab.press(key)
      has_moved = has_moved or dishes_in(tab, ".line").has(dish) != was_up
      meant = if has_moved { dishes_in(tab, ".entry:hover").first() } else { some(dish) }
      expect tab.texts(css(".needed .label span"))
        == (meant?.ingredients() else []).map(it => "{it.label}")
    }
  }
}

test "the leftovers' notice doesn't hide that of the day's own mushrooms" {
  set_time_limit(120s)
  tab = reach_wednesday()
  expect tab.texts(css("[data-shelf=mushrooms] .outlook p"))
    == ["2 spoil 7:45", "12 spoil 7:55", "+12 at 7:58"]
}

test "the fullest Saturday's counts and notices are all on the shelves, and clear of each other" {
  set_time_limit(480s)
  tab = start_a_week()
  for day in ["Wednesday", "Thursday", "Friday", "Saturday"] {
    for key in 1..=5 { tab.press("{key}") }
    play_on_to(tab, day)
    expect tab.is_visible("Nobody has booked.")
  }

  expect ["Eggs 34", "Cheese 33", "Potatoes 36"].all(words => tab.is_visible(words))
  for (width, height) in [(320, 640), (360, 760), (800, 380), (960, 700), (1280, 800)] {
    tab.resize(width, height)
    expect_full_shelves_to_fit(tab)
  }
}
