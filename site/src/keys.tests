import test_tabs { css }
import ./playing { open_for_tuesday }

with test_tabs

test "the keys cross off, chalk up, star and pause" {
  tab = open_for_tuesday()
  for key in ["3", "d", "e", "1", "p"] { tab.press(key) }
  expect tab.texts(css(".line .name"))[2] == "Gratin"
    and tab.attribute("Star Gratin", "aria-pressed") == "true"
  expect tab.texts(css(".crossed .name")) == ["Omelet"] and tab.is_visible("Resume")
}

test "a key that's held down counts once" {
  tab = open_for_tuesday()
  tab.key_down("1")
  tab.key_repeat("1")
  tab.key_up("1")
  expect tab.texts(css(".crossed .name")) == ["Omelet"]
}
