import test_tabs { css }
import ./playing { NoNavigations, open_for_tuesday, open_muted, wait_for_closing }
import ./saves/departures { Navigations }

with test_tabs, Navigations = NoNavigations {}

test "the keys cross off, chalk up, star and pause" {
  tab = open_for_tuesday()
  for key in ["3", "d", "e", "1", "p"] { tab.press(key) }
  expect tab.texts(css(".line .name"))[2] == "Gratin"
    and tab.attribute("Star Gratin", "aria-pressed") == "true"
  expect tab.texts(css(".crossed .name")) == ["Omelet"] and tab.is_visible("Resume")
}

test "a key that's held down counts once" {
  tab = open_for_tuesday()
  tab.key_down("1")
  tab.key_repeat("1")
  tab.key_up("1")
  expect tab.texts(css(".crossed .name")) == ["Omelet"]
}

test "each line and each substitute has its own key" {
  tab = open_muted()
  for i, dish in ["Omelet", "Quiche", "Croque", "Onion soup", "Steak frites"] {
    tab.press(["q", "w", "e", "r", "t"][i])
    expect tab.attribute("Star {dish}", "aria-pressed") == "true"
    tab.press("{i + 1}")
    expect tab.texts(css(".crossed .name")) == [dish]
    tab.press("{i + 1}")
  }

  for (key, dish) in [("a", "Soufflé"), ("s", "Tartine"), ("d", "Gratin"), ("f", "Beef stew")] {
    tab.reload()
    tab.press("1")
    tab.press(key)
    expect tab.texts(css(".line .name"))[0] == dish
  }
}

// The report has no board, so a refused substitute is the one move that would show.
test "the keys do nothing on the closing report" {
  tab = open_for_tuesday()
  tab.press("a")
  expect tab.count(css(".toast")) == 1
  wait_for_closing()
  for key in ["a", "p"] { tab.press(key) }
  expect tab.count(css(".toast")) == 0 and tab.is_visible("Closing report")
}
