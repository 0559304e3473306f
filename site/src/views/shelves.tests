import test_tabs { css, open_tab }
import ../playing { open_for_tuesday, wait_minutes }

with test_tabs

test "a soup, a quiche and an omelet come off the shelves" {
  tab = open_for_tuesday()
  expect tab.texts(css(".shelves b")).join(" ") == "10 8 9 9 9 7 6 8 5"
  wait_minutes(22)
  expect tab.texts(css(".shelves b")).join(" ") == "5 7 8 8 8 5 5 8 5"
  expect tab.count(css("[data-shelf=eggs] [data-portion=eggs]")) == 5
}

test "spoilage and deliveries happen when the shelves said they would" {
  tab = open_for_tuesday()
  expect tab.texts(css(".outlook p")) == ["+10 at 7:55", "4 spoil 7:50"]
  expect tab.count(css(".perishable")) == 4 and tab.count(css(".urgent")) == 0
  wait_minutes(49)
  expect tab.texts(css(".shelves .urgent")) == ["2 spoil 7:50"] and tab.is_visible("Cream 7")
  expect tab.texts(css(".bare .label")) == ["Eggs 0"]
    and tab.count(css("#recipe-quiche .missing")) == 2
  wait_minutes(1)
  expect tab.is_visible("Cream 5")
  wait_minutes(5)

  // Idris has three of the new eggs at once.
  expect tab.is_visible("Eggs 7") and tab.count(css(".outlook p")) == 0
}

test "pointing at the omelet shows what it uses, and what that costs the other dishes" {
  tab = open_tab("/")
  tab.hover("Cross off Omelet")
  expect tab.texts(css(".needed .label")) == ["Eggs 10", "Mushrooms 6"]
  expect tab.texts(css(".line .plates")) == ["3 left", "5 → 3", "4 left", "3 left", "2 left"]
  tab.hover("Brisk")
  expect tab.count(css(".needed")) == 0 and tab.count(css("mark")) == 0
}

test "clicking one dish after another still shows what the second uses" {
  tab = open_for_tuesday()
  tab.click("Cross off Quiche")
  tab.click("Cross off Omelet")
  expect tab.texts(css(".needed .label")) == ["Eggs 10", "Mushrooms 6"]
}

test "a substitute that's chalked up with Enter leaves nothing highlighted" {
  tab = open_for_tuesday()
  tab.press("1")
  tab.focus("Star Steak frites")
  tab.press("tab")
  expect tab.texts(css(".needed .label")) == ["Eggs 10", "Cheese 8"]
  tab.press("enter")
  expect tab.count(css(".needed")) == 0 and tab.count(css("mark")) == 0
}
