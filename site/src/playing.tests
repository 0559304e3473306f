// Steps that the page tests share.
import json
import test_tabs { BrowserTab, becomes_true, css, open_tab, wait }
import ./rules/evening { EveningSave }
import ./rules/week { Week, WeekSave }
import ./saves/departures { Navigations }

// With this, a page takes any leaving for the closing of its tab. test/closed_tabs.py has the real
// one.
pub data NoNavigations {}

pub NoNavigations is Navigations {
  fn wait_for_next(self) -> Navigations.wait_for_next { :canceled }
}

// A test that makes a sound has to run in Chromium, which is much slower.
pub fn open_muted() -> BrowserTab {
  tab = open_tab("/")
  tab.click("Mute")
  tab
}

pub fn open_for_tuesday() -> BrowserTab {
  tab = open_muted()
  tab.click("Open the doors")
  tab
}

pub fn start_a_week() -> BrowserTab {
  tab = open_muted()
  tab.click("Run the week")
  tab
}

// This is the week's briefing that follows an untouched Tuesday.
pub fn reach_wednesday() -> BrowserTab {
  tab = start_a_week()
  play_on_to(tab, "Wednesday")
  tab
}

// These two begin at a briefing, and leave the board as it is.
pub fn play_the_evening(tab: BrowserTab) {
  tab.click("Open the doors")
  wait_for_closing()
}

pub fn play_on_to(tab: BrowserTab, next_day: Str) {
  play_the_evening(tab)
  tab.click("On to {next_day}")
}

pub fn cross_everything_off(tab: BrowserTab) {
  for dish in tab.texts(css(".line .name")) { tab.click("Cross off {dish}") }
}

// The page comes back to this finished week, a minute before its end.
pub fn take_up_at_last_minute(tab: BrowserTab, week: Week) {
  var save = week.save()
  _ = save.tonight.pop()
  take_up(tab, save)
}

pub fn take_up(tab: BrowserTab, save: WeekSave) { reload_with(tab, "week", json.encode(save)) }

pub fn take_up_evening(tab: BrowserTab, save: EveningSave) {
  reload_with(tab, "save", json.encode(save))
}

fn reload_with(tab: BrowserTab, field: Str, save: Str) {
  tab.store(:session, "evening", `{"name":"","` + field + `":` + save + "}")
  tab.reload()
}

pub fn week_so_far(tab: BrowserTab) -> Text { tab.texts(css(".so-far strong")).join("") }

pub fn give_up_the_week(tab: BrowserTab) {
  tab.click("Give up the week")
  tab.click("Give up")
}

pub fn choose_day(tab: BrowserTab, day: Str) {
  tab.click(css("[role=tab] span", text: day))
  wait_for_the_deal(tab)
}

// Sunday takes a moment.
pub fn wait_for_the_deal(tab: BrowserTab) {
  expect becomes_true(30s, () => tab.is_visible("Open the doors"))
}

pub fn send_everyone_home(tab: BrowserTab) {
  tab.click("Start over")
  tab.click("Send everyone home")
}

// The board is left just as it is, until the closing report.
pub fn wait_for_closing() { wait_minutes(200) }

// Waits for so many of the evening's minutes, at the steady pace.
pub fn wait_minutes(minutes: Int) { wait(1500ms * minutes) }

// Whether there's a clear gap between each of these and the next, from left to right.
pub fn are_apart(tab: BrowserTab, selector: Str) -> Bool {
  boxes = tab.bounding_boxes(css(selector))
  every i in 1..boxes.size { boxes[i - 1].x + boxes[i - 1].width + 6.0 <= boxes[i].x }
}

// Each count and notice is on the shelves and clear of the others, and the page fits its width.
pub fn expect_full_shelves_to_fit(tab: BrowserTab) {
  shelves = tab.bounding_box(css(".shelves"))
  notes = tab.bounding_boxes(css(".shelves b, .outlook p"))
  expect notes.size > 20
  expect notes.all(note => notes.count(other => other.overlaps(note)) == 1)
  expect notes.all(note => note.y + note.height <= shelves.y + shelves.height)
  expect not tab.overflows_horizontally(css("html"))
}
