import test_tabs { BrowserTab, TabStorageArea, css, open_tab }
import ./playing {
  choose_day, open_for_tuesday, open_muted, send_everyone_home, wait_for_closing, wait_minutes,
}

with test_tabs

fn is_back_at(tab: BrowserTab, time: Str) -> Bool {
  tab.texts(css("time, .paused")) == [time, "Your evening is back, paused at {time}."]
}

// All that's shown of the evening, apart from the controls and the notice of a pause.
fn scene(tab: BrowserTab) -> List<Text> {
  tab.texts(css(".clock, .till, .chalkboard, .crossed, .wall, .floor, .shelves"))
}

test "a reload brings Tuesday back paused, and it ends as it would have" {
  set_time_limit(120s)
  tab = open_for_tuesday()
  for move in ["Cross off Omelet", "Chalk up Soufflé", "Star Quiche"] { tab.click(move) }
  wait_minutes(30)
  if each(false, true) {
    tab.reload()
    wait_minutes(5)
    expect is_back_at(tab, "7:30") and tab.texts(css(".till strong")) == ["€75"]
    expect tab.texts(css(".line .name"))
      == ["Soufflé", "Quiche", "Croque", "Onion soup", "Steak frites"]
    expect tab.attribute("Star Quiche", "aria-pressed") == "true"
    expect ["2 pieces of chalk", "Eggs 2", "Ham 5"].all(words => tab.is_visible(words))
    tab.click("Resume")
  }

  wait_for_closing()
  expect tab.is_visible("Tuesday, closed at 8:21") and tab.texts(css(".total dd")) == ["€228"]
  tab.reload()
  expect tab.is_visible("Open the doors") and tab.is_visible("Your best is €228.")
  expect open_tab("/").is_visible("Open the doors")
}

test "Sunday comes back with the same guests, pantry and goals, until everyone is sent home" {
  set_time_limit(120s)
  tab = open_muted()
  choose_day(tab, "Sunday")
  tab.click("Open the doors")
  wait_minutes(20)
  before = scene(tab)
  tab.reload()
  expect is_back_at(tab, "7:20") and scene(tab) == before
  send_everyone_home(tab)
  tab.reload()
  expect tab.is_visible("Open the doors") and open_tab("/").is_visible("Open the doors")
}

test "moves are kept from before the opening, the last moment and a pause, in their order" {
  tab = open_muted()
  tab.click("Cross off Croque")
  tab.click("Open the doors")
  tab.reload()
  expect is_back_at(tab, "7:00")
  tab.click("Resume")
  wait_minutes(3)
  tab.click("Cross off Steak frites")
  tab.reload()
  tab.click("Cross off Quiche")
  tab.close()

  again = open_tab("/")
  expect is_back_at(again, "7:03")
  for dish in ["Gratin", "Tartine", "Soufflé"] { again.click("Chalk up {dish}") }
  expect again.texts(css(".line .name")) == ["Omelet", "Gratin", "Soufflé", "Onion soup", "Tartine"]
}

test "a later pause is an ordinary one" {
  tab = open_for_tuesday()
  tab.reload()
  tab.click("Resume")
  tab.click("Pause")
  expect tab.texts(css(".paused")) == ["Paused. You can still use the chalk."]
}

// The second tab takes up the first's Tuesday, and leaves it for a Wednesday.
fn open_two_tabs() -> (BrowserTab, BrowserTab) {
  first = open_for_tuesday()
  wait_minutes(5)
  second = open_tab("/")
  expect is_back_at(second, "7:05")
  second.click("Cross off Quiche")
  send_everyone_home(second)
  choose_day(second, "Wednesday")
  second.click("Open the doors")
  wait_minutes(20)
  for tab in [first, second] { tab.click("Pause") }
  (first, second)
}

test "two tabs each get their own evening back, and a new one gets whichever was played last" {
  set_time_limit(120s)
  (first, second) = open_two_tabs()
  latest = if each(true, false) { first } else { second }
  latest.press("1")
  for tab in [first, second] {
    before = scene(tab)
    tab.reload()
    expect scene(tab) == before and tab.is_visible("Cross off Quiche")
  }

  expect is_back_at(first, "7:25") and is_back_at(second, "7:20")
  expect scene(open_tab("/")) == scene(latest)
}

test "ending one tab's evening neither forgets another's nor takes it up" {
  set_time_limit(120s)
  (first, second) = open_two_tabs()
  first.close()
  second.click("Resume")
  if each(true, false) { wait_for_closing() } else { send_everyone_home(second) }
  second.reload()
  expect second.is_visible("Open the doors") and is_back_at(open_tab("/"), "7:25")
}

test "an evening that's taken up by a new page and ended there doesn't come back" {
  first = open_for_tuesday()
  wait_minutes(5)
  first.close()
  second = open_tab("/")
  second.reload()
  if each(true, false) { second.click("Cross off Omelet") }
  send_everyone_home(second)
  expect open_tab("/").is_visible("Open the doors")
}

test "a saved evening that can't be read, or couldn't have been played, is dropped" {
  set_time_limit(120s)
  (good, bad) = each(
    ("\{", "nonsense"),
    ("tuesday", "monday"),
    (`"luck":`, `"luck":-1`),
    ("omelet", "stew"),
    (`"wait"`, List.filled(100, `"wait"`).join(",")),
  )
  tab = open_for_tuesday()
  tab.store(:local, "best-takings", `{"tuesday":250}`)
  tab.click("Cross off Omelet")
  wait_minutes(1)
  for area in [TabStorageArea.local, :session] {
    for key in tab.stored_keys(area).filter(it => it.starts_with("evening")) {
      tab.store(area, key, tab.stored(area, key)?.replace(good, bad))
    }
  }

  tab.reload()
  for opened in [tab, open_tab("/")] {
    expect opened.is_visible("Open the doors") and opened.is_visible("Your best is €250.")
  }

  expect not tab.stored_keys(:local).any(key => key.starts_with("evening"))
}

test "if the browser stops saving, the game plays on, and a reload doesn't turn the clock back" {
  tab = open_for_tuesday()
  wait_minutes(5)
  tab.set_storage_full(true)
  tab.click("Cross off Omelet")
  wait_minutes(5)
  expect tab.texts(css("time, .crossed .name")) == ["7:10", "Omelet"]
  tab.reload()
  expect tab.is_visible("Open the doors")
}
