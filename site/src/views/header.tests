import test_tabs { css, open_tab, wait }
import ../playing { open_for_tuesday, wait_minutes }

with test_tabs

test "the clock waits for the doors to open, and stops for a pause" {
  tab = open_tab("/")
  wait_minutes(5)
  expect tab.texts(css(".clock > *")) == ["7:00", "18 still to come"] and tab.is_disabled("Pause")
  tab.click("Open the doors")
  wait_minutes(5)
  tab.click("Pause")
  wait_minutes(5)
  expect tab.texts(css("time")) == ["7:05"]
  tab.click("Resume")
  wait_minutes(1)
  expect tab.texts(css("time")) == ["7:06"]
}

test "the pace sets how fast the minutes go" {
  tab = open_tab("/")
  tab.click("Brisk")
  tab.click("Open the doors")
  wait(6s)
  expect tab.texts(css("time")) == ["7:10"]
}

test "looking at another tab pauses the evening" {
  tab = open_for_tuesday()
  wait_minutes(2)
  tab.hide()
  wait_minutes(30)
  tab.show()
  expect tab.texts(css("time")) == ["7:02"] and tab.is_visible("Resume")
}

// Odile settles for soup, Inès gets her quiche, and Elodie settles for an omelet.
test "the till rings up each bill and tip" {
  tab = open_for_tuesday()
  wait_minutes(22)
  expect tab.texts(css(".till strong")) == ["€{10 + 3 + 14 + 8 + 9 + 3}"]
  expect tab.texts(css(".goal")) == ["€240", "€290", "€330"] and tab.is_visible("10 still to come")
}
