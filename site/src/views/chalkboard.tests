import test_tabs { css }
import ../playing { NoNavigations, open_muted }
import ../saves/departures { Navigations }

with test_tabs, Navigations = NoNavigations {}

test "each dish shows its price, and how many plates the pantry could make" {
  tab = open_muted()
  expect tab.texts(css(".line .name"))
    == ["Omelet", "Quiche", "Croque", "Onion soup", "Steak frites"]
  expect tab.texts(css(".line .price")) == ["€9", "€14", "€11", "€10", "€18"]
  expect tab.texts(css(".line .plates")) == ["3 left", "5 left", "4 left", "3 left", "2 left"]
  expect tab.texts(css(".substitute .name")) == ["Soufflé", "Tartine", "Gratin", "Beef stew"]
  expect tab.texts(css(".substitute .plates")) == ["4 left", "3 left", "4 left", "5 left"]
}

test "a dish is crossed off and restored, and loses its star on the way" {
  tab = open_muted()
  tab.click("Star Quiche")
  expect tab.attribute("Star Quiche", "aria-pressed") == "true"
  tab.click("Cross off Quiche")
  expect tab.texts(css(".crossed .name")) == ["Quiche"] and tab.is_disabled("Star Quiche")
  tab.click("Restore Quiche")
  expect tab.count(css(".crossed")) == 0 and tab.attribute("Star Quiche", "aria-pressed") == "false"
}

test "a substitute takes the line that the board said it would, and a piece of chalk" {
  tab = open_muted()
  tab.click("Cross off Croque")
  tab.click("Cross off Omelet")
  expect tab.is_visible("Chalk up a substitute in place of the omelet:")
  tab.click("Chalk up Gratin")
  expect tab.texts(css(".line .name"))
    == ["Gratin", "Quiche", "Croque", "Onion soup", "Steak frites"]
  expect tab.is_visible("2 pieces of chalk") and tab.count(css(".tray i")) == 2
}

test "a substitute is refused on a full board, and when the chalk is gone" {
  tab = open_muted()
  tab.click("Chalk up Gratin")
  expect tab.is_visible("The board is full. Cross a dish off first.")
  expect tab.is_visible("3 pieces of chalk")
  for (off, on) in [
    ("Omelet", "Gratin"), ("Gratin", "Tartine"), ("Tartine", "Omelet"), ("Omelet", "Gratin"),
  ] {
    tab.click("Cross off {off}")
    tab.click("Chalk up {on}")
  }

  expect tab.is_visible("You're out of chalk for tonight.")
  expect tab.texts(css(".crossed .name")) == ["Omelet"]
}

test "a recipe is drawn a portion at a time" {
  tab = open_muted()
  expect tab.attribute(css("#recipe-quiche"), "aria-label") == "Eggs 2, Cream 1, Ham 1"
  expect tab.count(css("#recipe-quiche [data-portion]")) == 4
  expect tab.count(css("#recipe-quiche [data-portion=eggs]")) == 2
}
