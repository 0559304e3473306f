import test_tabs { css, open_tab }

with test_tabs

test "choosing a day brings its story, board, pantry and goals" {
  tab = open_tab("/")
  expect tab.texts(css(".wanted span")) == ["Quiche", "Omelet", "Soufflé"]
  tab.click(css("[role=tab]", text: "Friday"))
  expect tab.is_visible("The rugby club") and tab.is_visible("36 still to come")
  expect tab.is_visible("Cross off Gratin") and tab.is_visible("Beef 10")
  expect tab.texts(css(".goal")) == ["€490", "€550", "€600"]
}

test "a board that's set up early survives a click on the same day, and the opening" {
  tab = open_tab("/")
  tab.click("Cross off Omelet")
  tab.click(css("[role=tab]", text: "Tuesday"))
  tab.click("Open the doors")
  expect tab.is_visible("Restore Omelet")
}
