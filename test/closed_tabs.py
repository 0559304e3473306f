#!/usr/bin/env -S python3 -B
"""Which games outlast their tabs, for each way that a real tab can leave the page.

A page test's browser can't tell closing a tab from going to another page, and never quits.
"""
from chromium import new_browser
from playing import give_up_the_week, has_no_week


def begin_a_week(browser):
    tab = browser.open_tab()
    for label in ["Mute", "Run the week", "Cross off Quiche"]:
        tab.click(label)
    return tab


def has_the_week(tab):
    return tab.texts(".progress .current, .crossed .name") == ["Quiche", "Tuesday Tonight"]


def give_up_and_close(tab):
    assert has_the_week(tab)
    give_up_the_week(tab)
    tab.close()


def a_closed_tabs_game_is_forgotten_when_it_ends(browser):
    first = begin_a_week(browser)
    first.reload()
    first.close()
    give_up_and_close(browser.open_tab())
    assert has_no_week(browser.open_tab())


def a_tab_at_another_page_keeps_its_game(browser):
    first = begin_a_week(browser)
    first.go_elsewhere()
    give_up_and_close(browser.open_tab())
    first.close()
    assert has_the_week(browser.open_tab())


def a_tab_keeps_its_game_when_its_duplicate_gives_up(browser):
    first = begin_a_week(browser)
    give_up_and_close(first.duplicate())
    first.close()
    give_up_and_close(browser.open_tab())
    assert has_no_week(browser.open_tab())


def a_duplicate_that_was_never_played_leaves_nothing(browser):
    first = begin_a_week(browser)
    first.duplicate().close()
    give_up_and_close(first)
    assert has_no_week(browser.open_tab())


def a_page_that_crashed_comes_back_to_the_same_game(browser):
    tab = begin_a_week(browser)
    tab.crash_and_reload()
    give_up_and_close(tab)
    assert has_no_week(browser.open_tab())


def quitting_the_browser_closes_every_tab(browser):
    first = begin_a_week(browser)
    assert has_the_week(browser.open_tab())
    first.go_elsewhere()
    browser.quit()
    browser.start()
    give_up_and_close(browser.open_tab())
    assert has_no_week(browser.open_tab())


for check in [
    a_closed_tabs_game_is_forgotten_when_it_ends,
    a_tab_keeps_its_game_when_its_duplicate_gives_up,
    a_duplicate_that_was_never_played_leaves_nothing,
    a_page_that_crashed_comes_back_to_the_same_game,
    a_tab_at_another_page_keeps_its_game,
    quitting_the_browser_closes_every_tab,
]:
    for flags in [[], ["--disable-back-forward-cache"]]:
        print(check.__name__, *flags, flush=True)
        with new_browser(*flags) as browser:
            check(browser)
