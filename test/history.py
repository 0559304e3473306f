#!/usr/bin/env -S python3 -B
"""Back and Forward, which in Chromium bring a page back just as it was left.

A page test's browser loads the page afresh instead.
"""
from chromium import new_browser, wait_until
from playing import give_up_the_week, has_no_week


def briefing(tab):
    assert "Open the doors" in tab.texts("button"), tab.texts("time, .so-far strong")
    return tab.texts(".so-far strong, .crossed .name, .progress .current")


def leave_and_reach_wednesday(browser):
    """Leaves the tab's history with a week early on Tuesday, another page, and Wednesday."""
    tab = browser.open_tab()
    for label in ["Mute", "Run the week", "Open the doors"]:
        tab.click(label)
    wait_until("a minute to pass", lambda: tab.texts("time") != ["7:00"])
    tab.run("window.isTheFirstPage = true")
    tab.go_elsewhere()
    tab.go_to_the_game()
    tab.hurry()
    for label in ["Resume", "On to Wednesday"]:
        tab.click(label)
    return tab


def back_shows_the_week_as_it_was_last_played(browser):
    tab = leave_and_reach_wednesday(browser)
    tab.go(-2)
    assert tab.run("window.isTheFirstPage"), "Chromium didn't use its back/forward cache"
    assert briefing(tab) == ["€152", "Wednesday Tonight"]
    tab.click("Cross off Omelet")
    tab.reload()
    assert briefing(tab) == ["€152", "Omelet", "Wednesday Tonight"]
    give_up_the_week(tab)
    tab.close()
    assert has_no_week(browser.open_tab())


def back_forward_and_a_reload_agree(browser):
    tab = leave_and_reach_wednesday(browser)
    for label in ["Open the doors", "On to Thursday"]:
        tab.click(label)
    for step in [lambda: tab.go(-2), lambda: tab.go(2), tab.reload]:
        step()
        assert briefing(tab) == ["€263", "Thursday Tonight"]
    give_up_the_week(tab)
    tab.go(-2)
    assert has_no_week(tab)


def back_shows_the_best_of_an_evening_that_was_finished_since(browser):
    tab = browser.open_tab()
    for label in ["Mute", "Open the doors"]:
        tab.click(label)
    tab.go_elsewhere()
    tab.go_to_the_game()
    tab.hurry()
    tab.click("Resume")
    wait_until("the report", lambda: tab.texts(".total dd"))
    tab.go(-2)
    assert has_no_week(tab) and "Your best is €152." in tab.texts(".muted")


for check in [
    back_shows_the_week_as_it_was_last_played,
    back_forward_and_a_reload_agree,
    back_shows_the_best_of_an_evening_that_was_finished_since,
]:
    print(check.__name__, flush=True)
    with new_browser() as browser:
        check(browser)
