import test_tabs { BrowserTab, TabStorageArea, css, open_blank_tab, open_tab, wait }
import ./closing { Navigations }
import ./playing {
  NoNavigations, choose_day, cross_everything_off, give_up_the_week, open_for_tuesday, open_muted,
  play_on_to, play_the_evening, reach_wednesday, send_everyone_home, start_a_week, wait_for_closing,
  wait_minutes, week_so_far,
}
import ./rules/weeks { after_evenings }

with test_tabs, Navigations = NoNavigations {}

fn is_back_at(tab: BrowserTab, time: Str) -> Bool {
  tab.texts(css("time, .paused")) == [time, "Your evening is back, paused at {time}."]
}

// All that's shown of the evening, apart from the controls and the notice of a pause.
fn scene(tab: BrowserTab) -> List<Text> {
  tab.texts(css(".clock, .till, .chalkboard, .crossed, .wall, .floor, .shelves"))
}

test "a reload brings Tuesday back paused, and it ends as it would have" {
  set_time_limit(120s)
  tab = open_for_tuesday()
  for move in ["Cross off Omelet", "Chalk up Soufflé", "Star Quiche"] { tab.click(move) }
  wait_minutes(30)
  if each(false, true) {
    tab.reload()
    wait_minutes(5)
    expect is_back_at(tab, "7:30") and tab.texts(css(".till strong")) == ["€75"]
    expect tab.texts(css(".line .name"))
      == ["Soufflé", "Quiche", "Croque", "Onion soup", "Steak frites"]
    expect tab.attribute("Star Quiche", "aria-pressed") == "true"
    expect ["2 pieces of chalk", "Eggs 2", "Ham 5"].all(words => tab.is_visible(words))
    tab.click("Resume")
  }

  wait_for_closing()
  expect tab.is_visible("Tuesday, closed at 8:21") and tab.texts(css(".total dd")) == ["€228"]
  tab.reload()
  expect tab.is_visible("Open the doors") and tab.is_visible("Your best is €228.")
  expect open_tab("/").is_visible("Open the doors")
}

test "Sunday comes back with the same guests, pantry and goals, until everyone is sent home" {
  set_time_limit(120s)
  tab = open_muted()
  choose_day(tab, "Sunday")
  tab.click("Open the doors")
  wait_minutes(20)
  before = scene(tab)
  tab.reload()
  expect is_back_at(tab, "7:20") and scene(tab) == before
  send_everyone_home(tab)
  tab.reload()
  expect tab.is_visible("Open the doors") and open_tab("/").is_visible("Open the doors")
}

test "moves are kept from before the opening, the last moment and a pause, in their order" {
  tab = open_muted()
  tab.click("Cross off Croque")
  tab.click("Open the doors")
  tab.reload()
  expect is_back_at(tab, "7:00")
  tab.click("Resume")
  wait_minutes(3)
  tab.click("Cross off Steak frites")
  tab.reload()
  tab.click("Cross off Quiche")
  tab.close()

  again = open_tab("/")
  expect is_back_at(again, "7:03")
  for dish in ["Gratin", "Tartine", "Soufflé"] { again.click("Chalk up {dish}") }
  expect again.texts(css(".line .name")) == ["Omelet", "Gratin", "Soufflé", "Onion soup", "Tartine"]
}

test "a reload doesn't keep the pace" {
  tab = open_muted()
  for target in ["Brisk", "Open the doors"] { tab.click(target) }
  wait(600ms * 10)
  tab.reload()
  expect is_back_at(tab, "7:10") and tab.attribute("Steady", "aria-pressed") == "true"
  tab.click("Resume")
  wait(15s)
  expect tab.texts(css("time")) == ["7:20"]
}

test "a single evening isn't kept until its doors have opened" {
  tab = open_muted()
  choose_day(tab, "Friday")
  tab.click("Cross off Steak frites")
  expect tab.count(css(".crossed")) == 1
  tab.reload()
  expect tab.is_visible("Not enough eggs") and tab.is_visible("Open the doors")
  expect tab.count(css(".crossed")) == 0
}

test "a later pause is an ordinary one" {
  tab = open_for_tuesday()
  tab.reload()
  tab.click("Resume")
  tab.click("Pause")
  expect tab.texts(css(".paused")) == ["Paused. You can still use the chalk."]
}

// The second tab takes up the first's Tuesday, and leaves it for a Wednesday.
fn open_two_tabs() -> (BrowserTab, BrowserTab) {
  first = open_for_tuesday()
  wait_minutes(5)
  second = open_tab("/")
  expect is_back_at(second, "7:05")
  second.click("Cross off Quiche")
  send_everyone_home(second)
  choose_day(second, "Wednesday")
  second.click("Open the doors")
  wait_minutes(20)
  for tab in [first, second] { tab.click("Pause") }
  (first, second)
}

test "two tabs each get their own evening back, and a new one gets whichever was played last" {
  set_time_limit(120s)
  (first, second) = open_two_tabs()
  latest = if each(true, false) { first } else { second }
  latest.press("1")
  for tab in [first, second] {
    before = scene(tab)
    tab.reload()
    expect scene(tab) == before and tab.is_visible("Cross off Quiche")
  }

  expect is_back_at(first, "7:25") and is_back_at(second, "7:20")
  expect scene(open_tab("/")) == scene(latest)
}

test "ending one tab's evening neither forgets another's nor takes it up" {
  set_time_limit(120s)
  (first, second) = open_two_tabs()
  first.close()
  second.click("Resume")
  if each(true, false) { wait_for_closing() } else { send_everyone_home(second) }
  second.reload()
  expect second.is_visible("Open the doors") and is_back_at(open_tab("/"), "7:25")
}

test "an evening that's taken up by a new page and ended there doesn't come back" {
  first = open_for_tuesday()
  wait_minutes(5)
  first.close()
  second = open_tab("/")
  second.reload()
  if each(true, false) { second.click("Cross off Omelet") }
  send_everyone_home(second)
  expect open_tab("/").is_visible("Open the doors")
}

fn damage_saves(tab: BrowserTab, good: Str, bad: Str) {
  for area in [TabStorageArea.local, :session] {
    for key in tab.stored_keys(area).filter(it => it.starts_with("evening")) {
      tab.store(area, key, tab.stored(area, key)?.replace(good, bad))
    }
  }
}

test "a saved evening that can't be read, or couldn't have been played, is dropped" {
  set_time_limit(120s)
  (good, bad) = each(
    ("\{", "nonsense"),
    ("tuesday", "monday"),
    (`"luck":`, `"luck":-1`),
    ("omelet", "stew"),
    (`"wait"`, List.filled(100, `"wait"`).join(",")),
  )
  tab = open_for_tuesday()
  tab.store(:local, "best-takings", `{"tuesday":250}`)
  tab.click("Cross off Omelet")
  wait_minutes(1)
  damage_saves(tab, good, bad)
  tab.reload()
  for opened in [tab, open_tab("/")] {
    expect opened.is_visible("Open the doors") and opened.is_visible("Your best is €250.")
  }

  expect not tab.stored_keys(:local).any(key => key.starts_with("evening"))
}

test "if the browser stops saving, the game plays on, and a reload doesn't turn the clock back" {
  tab = open_for_tuesday()
  wait_minutes(5)
  tab.set_storage_full(true)
  tab.click("Cross off Omelet")
  wait_minutes(5)
  expect tab.texts(css("time, .crossed .name")) == ["7:10", "Omelet"]
  tab.reload()
  expect tab.is_visible("Open the doors")
}

test "an evening that was saved before there were weeks still comes back" {
  steps = List.filled(30, `"wait"`).join(",")
  text = `{"name":"0000000031-5","save":{"day":"tuesday","luck":7,"steps":[` + steps + "]}}"
  tab = open_muted()
  tab.store(:session, "evening", text)
  tab.store(:local, "evening/0000000031-5", text)
  tab.reload()
  expect is_back_at(tab, "7:30") and is_back_at(open_tab("/"), "7:30")
}

test "an evening that an older release left in a closed tab comes back, and is forgotten at its end" {
  text = `{"name":"0000000002-5","save":{"day":"tuesday","luck":7,"steps":["wait"]}}`
  open_muted().store(:local, "evening/0000000002-5", text)
  tab = open_tab("/")
  expect is_back_at(tab, "7:01")
  send_everyone_home(tab)
  expect open_tab("/").is_visible("Run the week")
}

fn survives_a_reload(tab: BrowserTab) -> Bool {
  before = tab.texts(css("header, main"))
  tab.reload()
  tab.texts(css("header, main")) == before
}

fn has_no_week(tab: BrowserTab) -> Bool {
  tab.reload()
  [tab, open_tab("/")].all(opened => opened.is_visible("Run the week"))
}

test "a week goes on after a reload at a report, at a briefing or in the rush, and in a new page" {
  set_time_limit(240s)
  first = start_a_week()
  play_the_evening(first)
  expect survives_a_reload(first)
  first.click("On to Wednesday")
  play_on_to(first, "Thursday")
  expect survives_a_reload(first)
  play_on_to(first, "Friday")
  first.click("Open the doors")
  wait_minutes(65)
  first.reload()
  expect is_back_at(first, "8:05")
  first.click("Resume")
  wait_for_closing()
  first.close()

  second = open_tab("/")
  second.click("On to Saturday")
  play_the_evening(second)
  expect week_so_far(second) == "€1,402" and has_no_week(second)
}

test "a reload keeps a week's early board, its starting over and its giving up" {
  set_time_limit(120s)
  tab = reach_wednesday()
  tab.click("Cross off Quiche")
  tab.reload()
  tab.click("Open the doors")
  wait_minutes(50)
  expect tab.is_visible("Restore Quiche")
  send_everyone_home(tab)
  tab.reload()
  expect tab.is_visible("Open the doors") and tab.is_visible("Cross off Quiche")
  expect week_so_far(tab) == "€152"
  give_up_the_week(tab)
  expect has_no_week(tab)
}

test "two tabs that play the same week at once go their own ways" {
  set_time_limit(120s)
  first = reach_wednesday()
  second = open_tab("/")
  cross_everything_off(second)
  for tab in [first, second] { tab.click("Open the doors") }
  wait_for_closing()
  expect survives_a_reload(first) and survives_a_reload(second)

  // With nothing sold, the trash has €80 of leftovers and €48 of mushrooms.
  expect week_so_far(first) == "€{152 + 111}" and week_so_far(second) == "€{152 - 80 - 48}"
  first.click("On to Thursday")
  give_up_the_week(second)
  second.reload()
  expect second.is_visible("Run the week") and open_tab("/").is_visible("The cheese is late")
}

test "a saved week that can't be read, or couldn't have been played, is dropped" {
  set_time_limit(120s)
  (good, bad) = each(("\{", "nonsense"), (`[["wait",`, "[["), ("quiche", "stew"), ("week", "month"))
  tab = reach_wednesday()
  tab.store(:local, "best-takings", `{"tuesday":250}`)
  tab.click("Cross off Quiche")
  damage_saves(tab, good, bad)
  expect has_no_week(tab) and tab.is_visible("Your best is €250.")
  expect not tab.stored_keys(:local).any(key => key.starts_with("evening"))
}

test "if the browser stops saving, a week plays on, and a reload doesn't replay an evening" {
  set_time_limit(120s)
  tab = reach_wednesday()
  tab.set_storage_full(true)
  play_on_to(tab, "Thursday")
  expect week_so_far(tab) == "€263" and has_no_week(tab)
}

test "a reload keeps the ice at a briefing, in the rush and at a report" {
  set_time_limit(240s)
  tab = reach_wednesday()
  tab.click("Potatoes × 8")
  expect survives_a_reload(tab) and tab.attribute("Potatoes × 8", "aria-pressed") == "true"
  play_on_to(tab, "Thursday")
  for target in ["Beef × 2", "Open the doors"] { tab.click(target) }
  wait_minutes(50)
  tab.reload()
  expect is_back_at(tab, "7:50") and tab.texts(css("[data-shelf=beef] .outlook p")) == ["2 on ice"]
  tab.click("Resume")
  wait_for_closing()
  for target in ["On to Friday", "Ham × 5"] { tab.click(target) }
  play_the_evening(tab)
  expect survives_a_reload(tab) and tab.is_visible("An untouched board would have made €342.")
  for target in ["On to Saturday", "Cream × 1"] { tab.click(target) }
  play_the_evening(tab)
  expect week_so_far(tab) == "€1,431"
}

test "a week that was saved before there was an icebox comes back with nothing on ice" {
  set_time_limit(120s)
  (tuesday, tonight) = (List.filled(80, `"wait"`).join(","), List.filled(30, `"wait"`).join(","))
  week = `{"earlier":[[` + tuesday + `]],"tonight":[` + tonight + `],"has_opened":true}`
  tab = open_muted()
  tab.store(:session, "evening", `{"name":"0000000114-5","week":` + week + "}")
  tab.reload()
  expect is_back_at(tab, "7:30") and tab.count(css(".iced")) == 0
  tab.click("Resume")
  wait_for_closing()
  expect tab.texts(css(".total dd")) == ["€111"]
}

// The keys and the text are just as the release of January 2027 left them.
test "a week that was saved with beef on ice comes back after a reload, or in a new tab" {
  set_time_limit(120s)
  name = "0000000115-196761589"
  (tuesday, tonight) = (List.filled(80, `"wait"`).join(","), List.filled(30, `"wait"`).join(","))
  text = `{"name":"`
    + name
    + `","week":{"earlier":[[`
    + tuesday
    + `]],"tonight":[`
    + tonight
    + `],"has_opened":true,"ice":[null,"beef",null,null,null]}}`
  tab = open_blank_tab()
  tab.store(:local, "evening/{name}", text)
  is_reload = each(true, false)
  if is_reload {
    tab.store(:local, "open/tab/330359800", name)
    for (key, value) in [("evening", text), ("name", name), ("tab", "330359800")] {
      tab.store(:session, key, value)
    }
  }

  tab.visit("/")
  expect is_back_at(tab, "7:30") and tab.texts(css(".amount")) == ["€56 tonight", "€208 this week"]
  expect tab.texts(css("[data-shelf=beef] .iced")) == ["5 on ice"]
  for target in ["Mute", "Resume"] { tab.click(target) }
  wait_for_closing()
  expect tab.texts(css(".total dd")) == ["€136"]
}

test "a saved week with ice on Tuesday, or on an ingredient with no leftovers, is dropped" {
  set_time_limit(120s)
  (good, bad) = each((`"ice":[null`, `"ice":["beef"`), (`"beef"`, `"potatoes"`))
  tab = open_muted()
  playing.take_up(tab, after_evenings([none, none]).save())
  tab.click("Beef × 2")
  damage_saves(tab, good, bad)
  expect has_no_week(tab)
}

fn is_at_briefing(tab: BrowserTab, day: Str, takings: Str) -> Bool {
  tab.is_visible("Open the doors")
    and tab.texts(css(".progress .current")) == ["{day} Tonight"]
    and week_so_far(tab) == takings
}

test "a week that's given up in a second tab outlasts the first, and is forgotten once it's finished" {
  set_time_limit(240s)
  first = reach_wednesday()
  for day in ["Thursday", "Friday"] { play_on_to(first, day) }
  second = open_tab("/")
  give_up_the_week(second)
  second.reload()
  expect second.is_visible("Run the week")
  for tab in each([first, second], [second, first]) { tab.close() }

  third = open_tab("/")
  expect is_at_briefing(third, "Friday", "€675")
  play_on_to(third, "Saturday")
  play_the_evening(third)
  expect week_so_far(third) == "€1,402" and open_tab("/").is_visible("Run the week")
}

test "a paused evening outlasts its tab, though its copy was ended in another" {
  set_time_limit(120s)
  first = open_for_tuesday()
  wait_minutes(30)
  first.click("Pause")
  second = open_tab("/")
  second.click("Resume")
  if each(true, false) { wait_for_closing() } else { send_everyone_home(second) }
  for tab in [first, second] { tab.close() }

  third = open_tab("/")
  expect is_back_at(third, "7:30") and third.texts(css(".till strong")) == ["€64"]
}

test "a week that's taken up after its tab was closed is forgotten when it's given up" {
  set_time_limit(120s)
  reach_wednesday().close()
  second = open_tab("/")
  expect is_at_briefing(second, "Wednesday", "€152")
  if each(true, false) { second.reload() }
  give_up_the_week(second)
  second.close()
  expect open_tab("/").is_visible("Run the week")
}

test "with full storage, a reload doesn't give the game of another tab" {
  set_time_limit(120s)
  first = start_a_week()
  first.click("Open the doors")
  wait_minutes(10)
  first.click("Pause")
  second = open_tab("/")
  second.click("Cross off Omelet")
  second.close()
  first.click("Resume")
  wait_for_closing()
  first.click("On to Wednesday")
  first.set_storage_full(true)
  first.click("Open the doors")
  wait_minutes(30)
  for _ in 0..2 {
    first.reload()
    expect first.is_visible("Run the week")
  }
}
