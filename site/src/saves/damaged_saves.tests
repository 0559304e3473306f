// A save that can't be used is dropped, and the bests are kept.
import test_tabs { BrowserTab, TabStorageArea, open_tab }
import ../playing {
  NoNavigations, open_for_tuesday, open_muted, reach_wednesday, take_up, wait_minutes,
}
import ../rules/sample_weeks { after_evenings }
import ./checks { reload_and_expect_no_week }
import ./departures { Navigations }

with test_tabs, Navigations = NoNavigations {}

fn damage_saves(tab: BrowserTab, good: Str, bad: Str) {
  for area in [TabStorageArea.local, :session] {
    for key in tab.stored_keys(area).filter(it => it.starts_with("evening")) {
      tab.store(area, key, tab.stored(area, key)?.replace(good, bad))
    }
  }
}

test "a saved evening that can't be read, or couldn't have been played, is dropped" {
  set_time_limit(120s)
  (good, bad) = each(
    ("\{", "nonsense"),
    ("tuesday", "monday"),
    (`"luck":`, `"luck":-1`),
    ("omelet", "stew"),
    (`"wait"`, List.filled(100, `"wait"`).join(",")),
  )
  tab = open_for_tuesday()
  tab.store(:local, "best-takings", `{"tuesday":250}`)
  tab.click("Cross off Omelet")
  wait_minutes(1)
  damage_saves(tab, good, bad)
  tab.reload()
  for opened in [tab, open_tab("/")] {
    expect opened.is_visible("Open the doors") and opened.is_visible("Your best is €250.")
  }

  expect not tab.stored_keys(:local).any(key => key.starts_with("evening"))
}

test "a saved week that can't be read, or couldn't have been played, is dropped" {
  set_time_limit(120s)
  (good, bad) = each(("\{", "nonsense"), (`[["wait",`, "[["), ("quiche", "stew"), ("week", "month"))
  tab = reach_wednesday()
  tab.store(:local, "best-takings", `{"tuesday":250}`)
  tab.click("Cross off Quiche")
  damage_saves(tab, good, bad)
  reload_and_expect_no_week(tab)
  expect tab.is_visible("Your best is €250.")
  expect not tab.stored_keys(:local).any(key => key.starts_with("evening"))
}

test "a saved week with ice on Tuesday, or on an ingredient with no leftovers, is dropped" {
  set_time_limit(120s)
  (good, bad) = each((`"ice":[null`, `"ice":["beef"`), (`"beef"`, `"potatoes"`))
  tab = open_muted()
  take_up(tab, after_evenings([none, none]).save())
  tab.click("Beef × 2")
  damage_saves(tab, good, bad)
  reload_and_expect_no_week(tab)
}
