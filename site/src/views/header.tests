import test_tabs { css, open_tab, wait }
import ../playing {
  NoNavigations, are_apart, choose_day, open_for_tuesday, open_muted, wait_minutes,
}
import ../saves/departures { Navigations }

with test_tabs, Navigations = NoNavigations {}

test "the clock waits for the doors to open, and stops for a pause" {
  tab = open_muted()
  wait_minutes(5)
  expect tab.texts(css(".clock > *")) == ["7:00", "18 still to come"] and tab.is_disabled("Pause")
  tab.click("Open the doors")
  wait_minutes(5)
  tab.click("Pause")
  wait_minutes(5)
  expect tab.texts(css("time")) == ["7:05"]
  tab.click("Resume")
  wait_minutes(1)
  expect tab.texts(css("time")) == ["7:06"]
}

test "the pace sets how fast the minutes go" {
  tab = open_muted()
  tab.click("Brisk")
  tab.click("Open the doors")
  wait(6s)
  expect tab.texts(css("time")) == ["7:10"]
}

test "a leisurely minute lasts two and a half seconds" {
  tab = open_muted()
  tab.click("Leisurely")
  tab.click("Open the doors")
  wait(25s)
  expect tab.texts(css("time")) == ["7:10"]
}

test "looking at another tab pauses the evening" {
  tab = open_for_tuesday()
  wait_minutes(2)
  tab.hide()
  wait_minutes(30)
  tab.show()
  expect tab.texts(css("time")) == ["7:02"] and tab.is_visible("Resume")
}

// Odile settles for soup, Inès gets her quiche, and Elodie settles for an omelet.
test "the till rings up each bill and tip" {
  tab = open_for_tuesday()
  wait_minutes(22)
  expect tab.texts(css(".till strong")) == ["€{10 + 3 + 14 + 8 + 9 + 3}"]
  expect tab.count(css(`.filled[style*=" 8%"]`)) == 1
  expect tab.texts(css(".goal")) == ["€240", "€290", "€330"] and tab.is_visible("10 still to come")
}

test "Saturday's goals don't run together" {
  set_time_limit(120s)
  tab = open_muted()
  choose_day(tab, "Saturday")
  for (width, height) in [(960, 700), (1280, 800), (1920, 1080)] {
    tab.resize(width, height)
    expect tab.texts(css(".goal small")) == ["€540", "€610", "€665"]
    expect are_apart(tab, ".goal small")
  }
}

test "reading the rules pauses the evening" {
  tab = open_for_tuesday()
  tab.click("Read the rules")
  tab.press("p")
  wait_minutes(10)
  tab.click("Got it")
  expect tab.texts(css("time")) == ["7:00"] and tab.is_visible("Resume")
}

test "starting over asks first, and the clock waits for the answer" {
  tab = open_for_tuesday()
  wait_minutes(20)
  tab.click("Start over")
  wait_minutes(10)
  tab.click("Carry on")
  wait_minutes(1)
  expect tab.texts(css("time")) == ["7:21"]
  tab.click("Start over")
  tab.click("Send everyone home")
  wait_minutes(10)
  expect tab.texts(css("time, .till strong")) == ["7:00", "€0"] and tab.is_visible("Open the doors")
}

test "backing out of starting over leaves a paused evening paused" {
  tab = open_for_tuesday()
  tab.click("Pause")
  tab.click("Start over")
  tab.press("escape")
  wait_minutes(20)
  expect tab.texts(css("time")) == ["7:00"] and tab.is_visible("Resume")
}

test "carrying on leaves the board and its chalk as they were" {
  tab = open_for_tuesday()
  for move in ["Cross off Omelet", "Chalk up Gratin", "Star Gratin", "Cross off Quiche"] {
    tab.click(move)
  }

  tab.click("Start over")
  tab.press("3")
  tab.click("Carry on")
  expect tab.texts(css(".crossed .name")) == ["Quiche"] and tab.is_visible("2 pieces of chalk")
  expect tab.attribute("Star Gratin", "aria-pressed") == "true"
}

test "the house rules give the tips and the wait that the game uses" {
  tab = open_muted()
  tab.click("Read the rules")
  for words in [
    "A favorite tips €8.",
    "third choice tips €3,",
    "again 6 minutes later",
    "beef €5.",
  ] {
    expect tab.has_text(css(".house-rules"), words)
  }
}

test "the house rules cover closing, the star, Sunday and reloads, and fit a laptop's screen" {
  set_time_limit(120s)
  tab = open_muted()
  tab.click("Read the rules")
  for words in ["due to spoil tonight", "rank last", "own three goals", "comes back paused"] {
    expect tab.has_text(css(".house-rules"), words)
  }

  button = tab.bounding_box("Got it")
  expect button.y + button.height < 780.0
}

test "the house rules cover the week, and open at that during one" {
  tab = open_muted()
  for step in each(["Read the rules", "The week"], ["Run the week", "Read the rules"]) {
    tab.click(step)
  }

  for words in [
    "spoils at 7:45",
    "party at 8:00",
    "13, 16 and 19 minutes",
    "€8 for each",
    "€2,000, €2,600 and €2,800",
  ] {
    expect tab.has_text(css(".house-rules"), words)
  }
}

test "the week's house rules cover the icebox, and fit a laptop's screen" {
  set_time_limit(120s)
  tab = open_muted()
  for step in ["Run the week", "Read the rules"] { tab.click(step) }
  for words in ["one ingredient's leftovers on ice", "left at closing go in the trash"] {
    expect tab.has_text(css(".house-rules"), words)
  }

  button = tab.bounding_box("Got it")
  expect button.y + button.height < 780.0
}

test "muting is remembered" {
  tab = open_tab("/")
  tab.click("Mute")
  tab.reload()
  expect tab.is_visible("Unmute")
}

test "the evening goes on just the same with the sound on" {
  set_time_limit(120s)
  tab = open_for_tuesday()
  tab.click("Unmute")
  tab.click("Star Steak frites")
  wait_minutes(16)
  expect tab.texts(css(".till strong")) == ["€26"]
}

// Anouk gives up at 8:17, and is out of the door three minutes later.
test "the clock hurries once the last order is in" {
  tab = open_for_tuesday()
  wait_minutes(77)
  expect tab.texts(css("time")) == ["8:17"]
  wait(1200ms)
  expect tab.is_visible("Closing report")
}
