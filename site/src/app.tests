import test_tabs { BrowserTab, becomes_true, css, wait }
import ./playing {
  NoNavigations, are_apart, open_for_tuesday, open_muted, reach_wednesday, take_up_at_last_minute,
  wait_for_closing, wait_minutes,
}
import ./rules/day { Day }
import ./rules/menu { Dish }
import ./rules/sample_weeks { fine_week, on_wednesday }
import ./saves/departures { Navigations }

with test_tabs, Navigations = NoNavigations {}

// Waits at the leisurely pace, and then makes the moves during a pause. Gives what the page showed.
fn wait_and_move(tab: BrowserTab, minutes: Int, moves: [Text]) -> Text {
  wait(2500ms * minutes)
  tab.press("p")
  shown = tab.texts(css("time, .till strong, .call")).join(" ")
  for move in moves { tab.click(move) }
  tab.press("p")
  shown
}

test "the first evening in README.md plays as shown" {
  set_time_limit(120s)
  tab = open_muted()
  for target in ["Leisurely", "Cross off Omelet", "Star Steak frites", "Open the doors"] {
    tab.click(target)
  }

  expect wait_and_move(tab, 22, ["Cross off Steak frites", "Chalk up Gratin", "Star Croque"])
    == "7:22 €74 I can't make the steak frites. Cross it off!"
  expect wait_and_move(tab, 24, ["Cross off Quiche"]).starts_with("7:46 €219 ")
  expect tab.is_visible("Eggs 0")
  expect wait_and_move(tab, 9, ["Restore Quiche"]) == "7:55 €262 The farm is here with the eggs!"
  expect tab.is_visible("Eggs 10")
  expect wait_and_move(tab, 3, ["Restore Omelet"]).starts_with("7:58 ") and tab.is_visible("Ham 0")
  wait_for_closing()
  expect tab.is_visible("Tuesday, closed at 8:21") and tab.texts(css(".total dd")) == ["€331"]
  expect tab.count(css(".award .earned")) == 3
  expect tab.texts(css(".verdicts h3"))[..4]
    == ["14 Got a favorite", "2 Settled", "1 Made do", "1 Walked out"]
  expect tab.is_visible("An untouched board would have made €152.")
}

test "every screen fits the width of a phone" {
  set_time_limit(240s)
  tab = open_muted()
  tab.resize(360, 760)
  expect not tab.overflows_horizontally(css("html"))
  tab.click("Open the doors")
  wait_minutes(42)
  expect not tab.overflows_horizontally(css("html"))
  wait_for_closing()
  expect not tab.overflows_horizontally(css("html"))
}

test "a week's largest amounts, its regulars and its report fit any screen" {
  set_time_limit(240s)
  (width, height) = each((360, 760), (700, 380), (960, 700), (1280, 800))
  tab = open_muted()
  tab.resize(width, height)
  take_up_at_last_minute(tab, fine_week())
  expect tab.texts(css(".goal small")) == ["€2,000", "€2,600", "€2,800"]
  expect are_apart(tab, ".goal small") and not tab.overflows_horizontally(css("html"))
  booked = tab.bounding_boxes(css(".bookings li"))
  others = tab.bounding_boxes(css(".call, .paused, .spot"))
  expect booked.size == 3 and not booked.any(card => others.any(other => other.overlaps(card)))
  tab.click("Resume")
  wait_for_closing()
  expect tab.is_visible("Run the week again") and not tab.overflows_horizontally(css("html"))
}

test "random clicks in the middle of the rush break nothing" {
  set_time_limit(240s)
  tab = open_for_tuesday()
  wait_minutes(40)
  tab.run_random_steps(60)
}

test "random clicks in the middle of a week break nothing" {
  set_time_limit(240s)
  reach_wednesday().run_random_steps(60)
}

test "a substitute can be clicked while the toasts that refused it are still up" {
  set_time_limit(240s)
  tab = open_for_tuesday()
  tab.resize(1366, 680)
  for key in ["d", "d", "d", "1"] { tab.press(key) }
  expect tab.bounding_boxes(css(".toast")).size == 3
  tab.click("Chalk up Gratin")
  expect tab.is_visible("Cross off Gratin")
}

test "toasts hide none of an open evening's controls" {
  set_time_limit(240s)
  (width, height) = each((390, 700), (768, 1024), (800, 380), (1920, 1080))
  tab = open_for_tuesday()
  tab.resize(width, height)
  for key in ["a", "s", "d"] { tab.press(key) }
  toasts = tab.bounding_boxes(css(".toast"))
  controls = tab.bounding_boxes(css("header button, main button"))
  expect toasts.size == 3 and controls.size == 7 + 2 * 5 + 4
  expect not controls.any(control => toasts.any(toast => toast.overlaps(control)))
}

// Here the page scrolls under the toasts, so they're sure to lie over some control.
test "the pointer goes through toasts on a short screen" {
  set_time_limit(240s)
  tab = open_muted()
  tab.resize(360, 320)
  for key in ["a", "s", "d"] { tab.press(key) }
  for day in Day.all { tab.hover(css("[role=tab] span", text: day.label)) }
  for dish in Dish.all { tab.hover(css("[data-dish={dish.name}] .entry")) }
  tab.hover("Brisk")
  expect tab.bounding_boxes(css(".toast")).size == 3
}

test "on every screen, the keyboard can reach whatever has a tooltip" {
  set_time_limit(120s)
  tab = open_muted()
  mouse_only = css(`[data-tip]:not(button, [tabindex="0"]), [title]`)
  expect tab.count(css("[data-tip]")) > 0 and tab.count(mouse_only) == 0
  tab.click("Read the rules")
  expect tab.count(mouse_only) == 0
  tab.click("Got it")
  tab.click("Open the doors")
  wait_minutes(42)
  expect tab.count(mouse_only) == 0
  wait_for_closing()
  expect tab.count(mouse_only) == 0
}

fn is_on_screen(tab: BrowserTab, target: Str, height: Int) -> Bool {
  box = tab.bounding_box(target)
  box.y >= 0.0 and box.y + box.height <= F64(height)
}

fn scroll_to_the_bottom(tab: BrowserTab) {
  tab.scroll_by(css(".chalkboard"), 0.0, 5000.0)
  expect becomes_true(5s, () => tab.bounding_box(css("header")).y < 0.0)
}

test "on a phone, the evening starts in sight, and then stays where it's scrolled" {
  set_time_limit(240s)
  (width, height) = each((360, 640), (390, 664))
  tab = open_muted()
  tab.resize(width, height)
  playing.take_up(tab, on_wednesday().save())
  scroll_to_the_bottom(tab)
  for target in ["Beef × 5", "Open the doors"] { tab.click(target) }
  for target in [css("time"), "Pause", css(".hatch"), css(`[aria-label="Table 1"]`)] {
    expect is_on_screen(tab, target, height)
  }

  scroll_to_the_bottom(tab)
  for _ in 0..2 { tab.press("p") }
  expect becomes_true(30s, () => tab.texts(css("time")) == ["7:12"])
  expect is_on_screen(tab, css(".substitutes"), height)
  wait_for_closing()
  expect tab.texts(css(".total dd")) == ["€136"]
}

type Opening = click | enter | space

test "however the doors are opened, the page goes to its top, and then only the player scrolls it" {
  set_time_limit(240s)
  (is_week, opening) = (each(true, false), Opening.all[each(0..Opening.all.size)])
  tab = open_muted()
  if opening == :space { tab.resize(740, 360) } else { tab.resize(360, 560) }
  if is_week { playing.take_up(tab, on_wednesday().save()) }
  tab.focus("Open the doors")
  scroll_to_the_bottom(tab)
  if opening == :click { tab.click("Open the doors") } else { tab.press(opening.name) }
  wait_minutes(1)
  expect tab.is_enabled("Pause") and tab.bounding_box(css("header")).y == 0.0

  tab.scroll_by(css("header"), 0.0, 100.0)
  expect becomes_true(5s, () => tab.bounding_box(css("header")).y == -100.0)
  for key in ["p", "1", "p", "w", "a"] {
    tab.press(key)
    wait_minutes(3)
    expect tab.bounding_box(css("header")).y == -100.0
  }
}
