// What earlier releases stored still opens.
import test_tabs { css, open_blank_tab, open_tab }
import ./departures { Navigations }
import ../playing { NoNavigations, open_muted, send_everyone_home, wait_for_closing }
import ./checks { is_back_at }

with test_tabs, Navigations = NoNavigations {}

test "an evening that was saved before there were weeks still comes back" {
  steps = List.filled(30, `"wait"`).join(",")
  text = `{"name":"0000000031-5","save":{"day":"tuesday","luck":7,"steps":[` + steps + "]}}"
  tab = open_muted()
  tab.store(:session, "evening", text)
  tab.store(:local, "evening/0000000031-5", text)
  tab.reload()
  expect is_back_at(tab, "7:30") and is_back_at(open_tab("/"), "7:30")
}

test "an evening that an older release left in a closed tab comes back, and is forgotten at its end" {
  text = `{"name":"0000000002-5","save":{"day":"tuesday","luck":7,"steps":["wait"]}}`
  open_muted().store(:local, "evening/0000000002-5", text)
  tab = open_tab("/")
  expect is_back_at(tab, "7:01")
  send_everyone_home(tab)
  expect open_tab("/").is_visible("Run the week")
}

test "a week that was saved before there was an icebox comes back with nothing on ice" {
  set_time_limit(120s)
  (tuesday, tonight) = (List.filled(80, `"wait"`).join(","), List.filled(30, `"wait"`).join(","))
  week = `{"earlier":[[` + tuesday + `]],"tonight":[` + tonight + `],"has_opened":true}`
  tab = open_muted()
  tab.store(:session, "evening", `{"name":"0000000114-5","week":` + week + "}")
  tab.reload()
  expect is_back_at(tab, "7:30") and tab.count(css(".iced")) == 0
  tab.click("Resume")
  wait_for_closing()
  expect tab.texts(css(".total dd")) == ["€111"]
}

// The keys and the text are just as the release of January 2027 left them.
test "a week that was saved with beef on ice comes back after a reload, or in a new tab" {
  set_time_limit(120s)
  name = "0000000115-196761589"
  (tuesday, tonight) = (List.filled(80, `"wait"`).join(","), List.filled(30, `"wait"`).join(","))
  text = `{"name":"`
    + name
    + `","week":{"earlier":[[`
    + tuesday
    + `]],"tonight":[`
    + tonight
    + `],"has_opened":true,"ice":[null,"beef",null,null,null]}}`
  tab = open_blank_tab()
  tab.store(:local, "evening/{name}", text)
  is_reload = each(true, false)
  if is_reload {
    tab.store(:local, "open/tab/330359800", name)
    for (key, value) in [("evening", text), ("name", name), ("tab", "330359800")] {
      tab.store(:session, key, value)
    }
  }

  tab.visit("/")
  expect is_back_at(tab, "7:30") and tab.texts(css(".amount")) == ["€56 tonight", "€208 this week"]
  expect tab.texts(css("[data-shelf=beef] .iced")) == ["5 on ice"]
  for target in ["Mute", "Resume"] { tab.click(target) }
  wait_for_closing()
  expect tab.texts(css(".total dd")) == ["€136"]
}
