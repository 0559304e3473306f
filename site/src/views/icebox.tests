// Putting leftovers on ice, from the briefing to the shelves and the report.
import test_tabs { BrowserTab, css }
import ../playing {
  NoNavigations, choose_day, expect_full_shelves_to_fit, open_muted, play_the_evening,
  reach_wednesday, send_everyone_home, start_a_week, take_up, wait_for_closing, wait_minutes,
  week_so_far,
}
import ../rules/sample_weeks { after_evenings, after_selling_nothing, on_wednesday }
import ../saves/departures { Navigations }

with test_tabs, Navigations = NoNavigations {}

fn notices(tab: BrowserTab, shelf: Str) -> List<Text> {
  tab.texts(css("[data-shelf={shelf}] .outlook p"))
}

// What the briefing's list, its words and the shelves say is on ice.
fn ice_shown(tab: BrowserTab) -> List<Text> {
  tab.texts(css(".leftovers [aria-pressed=true], .on-ice, .iced"))
}

fn has_an_icebox(tab: BrowserTab) -> Bool {
  tab.count(css(".leftovers button, #icebox, .on-ice")) > 0
}

fn takings(tab: BrowserTab) -> Text { tab.texts(css(".total dd")).join(" ") }

test "beef on ice is counted down on its shelf, and the untouched figure has it too" {
  set_time_limit(120s)
  tab = reach_wednesday()
  expect ice_shown(tab) == ["Nothing is on ice."] and notices(tab, "beef") == ["5 spoil 7:45"]
  expect tab.has_text(css("#icebox"), "stays good all evening")
  tab.click("Beef × 5")
  expect ice_shown(tab) == ["Beef × 5", "On ice: beef.", "5 on ice"]
  expect tab.is_visible("Beef 13") and notices(tab, "beef") == ["5 on ice"]
  expect tab.count(css(".chilled")) == 5 and tab.count(css("[data-shelf=beef] .perishable")) == 0
  tab.click("Open the doors")
  wait_minutes(55)
  expect tab.is_visible("Beef 11") and notices(tab, "beef") == ["3 on ice"]
  wait_minutes(4)
  expect notices(tab, "beef").is_empty()
  wait_for_closing()
  expect takings(tab) == "€136" and tab.is_visible("An untouched board would have made €136.")
  expect tab.is_visible("Beef × 7") and not has_an_icebox(tab)
  tab.click("On to Thursday")
  expect ice_shown(tab) == ["Nothing is on ice."] and notices(tab, "beef") == ["7 spoil 7:45"]
}

test "picking another leftover moves the ice, and keeps the board" {
  set_time_limit(120s)
  tab = reach_wednesday()
  for target in ["Cross off Quiche", "Beef × 5", "Potatoes × 8", "Restore Quiche"] {
    tab.click(target)
  }

  expect ice_shown(tab) == ["Potatoes × 8", "On ice: potatoes.", "8 on ice"]
  expect tab.is_visible("Potatoes 16") and notices(tab, "beef") == ["5 spoil 7:45"]
  tab.click("Open the doors")
  wait_minutes(45)
  expect notices(tab, "potatoes") == ["2 on ice"]
  wait_for_closing()
  expect takings(tab) == "€128"
}

test "picking the beef twice by the keyboard leaves the week as it is with no ice" {
  set_time_limit(240s)
  tab = reach_wednesday()
  tab.focus("Potatoes × 8")
  for key in ["tab", "enter"] { tab.press(key) }
  expect notices(tab, "beef") == ["5 on ice"]
  tab.press("space")
  expect ice_shown(tab) == ["Nothing is on ice."] and tab.is_focused("Beef × 5")
  play_the_evening(tab)
  expect takings(tab) == "€111"
  for day in ["Thursday", "Friday", "Saturday"] {
    tab.click("On to {day}")
    play_the_evening(tab)
  }

  expect week_so_far(tab) == "€1,402"
}

test "Saturday's cream has a notice for the ice, and one for the day's own" {
  set_time_limit(120s)
  tab = open_muted()
  take_up(tab, after_evenings([none, none, none, none]).save())
  tab.click("Cream × 1")
  expect tab.is_visible("Cream 7")
  expect notices(tab, "cream") == ["6 spoil 7:45", "1 on ice", "+5 at 8:06"]
  tab.click("Open the doors")
  wait_minutes(44)
  expect notices(tab, "cream") == ["2 spoil 7:45", "1 on ice", "+5 at 8:06"]
  wait_minutes(2)
  expect notices(tab, "cream") == ["1 on ice", "+5 at 8:06"]
  wait_minutes(1)
  expect notices(tab, "cream") == ["+5 at 8:06"]
  wait_for_closing()
  expect tab.texts(css(".amount")) == ["€376 tonight", "€1,388 this week"]
}

test "onions that are still on ice as Saturday closes are trash, and the others are free" {
  set_time_limit(120s)
  tab = open_muted()
  take_up(tab, after_evenings([none, none, none, none]).save())
  tab.click("Onions × 14")
  play_the_evening(tab)
  expect tab.texts(css(".trash li")).has("Onions × 14: €14")
  expect tab.texts(css(".leftovers li")).has("Onions × 14") and tab.is_visible("cost nothing")
  expect tab.texts(css(".amount")) == ["€390 tonight", "€1,402 this week"]
}

test "a pause can't change the ice, and starting over takes it off" {
  set_time_limit(120s)
  tab = reach_wednesday()
  for target in ["Beef × 5", "Open the doors", "Pause"] { tab.click(target) }
  expect not has_an_icebox(tab) and ice_shown(tab) == ["5 on ice"]
  tab.click("Resume")
  wait_minutes(50)
  send_everyone_home(tab)
  expect ice_shown(tab) == ["Nothing is on ice."] and notices(tab, "beef") == ["5 spoil 7:45"]
  tab.click("Potatoes × 8")
  play_the_evening(tab)
  expect takings(tab) == "€128"
}

test "a week's Tuesday and a single Wednesday have no icebox" {
  tab = start_a_week()
  expect not has_an_icebox(tab)
  playing.give_up_the_week(tab)
  choose_day(tab, "Wednesday")
  expect not has_an_icebox(tab)
  take_up(tab, on_wednesday().save())
  expect has_an_icebox(tab)
}

// Selling nothing leaves the most. Wednesday and Saturday have the shelves with three notices.
test "the icebox and its notice fit any screen, whatever is on ice" {
  set_time_limit(480s)
  week = after_selling_nothing(each(1, 4))
  tab = open_muted()
  take_up(tab, week.save())
  for (width, height) in [(320, 640), (360, 760), (700, 380), (960, 700), (1280, 800)] {
    tab.resize(width, height)
    for leftover in tab.texts(css(".leftovers button")) {
      tab.click(leftover)
      expect_full_shelves_to_fit(tab)
      expect not tab.overflows_horizontally(css(".iced"))
    }
  }
}

test "with three regulars and nine leftovers, a laptop's briefing keeps the shelves in view" {
  set_time_limit(120s)
  tab = open_muted()
  tab.resize(1280, 800)
  take_up(tab, on_wednesday().save())
  tab.click("Mushrooms × 2")
  shelves = tab.bounding_box(css(".shelves"))
  expect shelves.y + shelves.height <= 800.0
}
