#!/usr/bin/env -S python3 -B
"""Back and Forward, which in Chromium bring a page back just as it was left.

A page test's browser loads the page afresh instead.
"""
import random

from chromium import new_browser, wait_until


def briefing(tab):
    assert "Open the doors" in tab.texts("button"), tab.texts("time, .so-far strong")
    return tab.texts(".so-far strong, .crossed .name, .progress .current")


def has_no_week(tab):
    return "Run the week" in tab.texts("button")


def give_up(tab):
    for label in ["Give up the week", "Give up"]:
        tab.click(label)


def leave_and_reach_wednesday(browser):
    """Leaves the tab's history with a week early on Tuesday, another page, and Wednesday."""
    tab = browser.open_tab()
    for label in ["Mute", "Run the week", "Open the doors"]:
        tab.click(label)
    wait_until("a minute to pass", lambda: tab.texts("time") != ["7:00"])
    tab.run("window.isTheFirstPage = true")
    tab.go_elsewhere()
    tab.go_to_the_game()
    tab.hurry()
    for label in ["Resume", "On to Wednesday"]:
        tab.click(label)
    return tab


def back_shows_the_week_as_it_was_last_played(browser):
    tab = leave_and_reach_wednesday(browser)
    tab.go(-2)
    assert tab.run("window.isTheFirstPage"), "Chromium didn't use its back/forward cache"
    assert briefing(tab) == ["€152", "Wednesday Tonight"]
    tab.click("Cross off Omelet")
    tab.reload()
    assert briefing(tab) == ["€152", "Omelet", "Wednesday Tonight"]
    give_up(tab)
    tab.close()
    assert has_no_week(browser.open_tab())


def back_forward_and_a_reload_agree(browser):
    tab = leave_and_reach_wednesday(browser)
    for label in ["Open the doors", "On to Thursday"]:
        tab.click(label)
    for step in [lambda: tab.go(-2), lambda: tab.go(2), tab.reload]:
        step()
        assert briefing(tab) == ["€263", "Thursday Tonight"]
    give_up(tab)
    tab.go(-2)
    assert has_no_week(tab)


def screen(tab):
    """All that's shown, with the names of the controls that are on or pressed."""
    return tab.run("""[
        document.querySelector("main").textContent, document.querySelector("header").textContent,
        ...[...document.querySelectorAll("dialog[open]")].map(it => it.textContent),
        ...[...document.querySelectorAll("button:enabled")].map(it => [it.ariaLabel, it.ariaPressed]),
    ]""")


def what_a_reload_would_show(tab):
    """Loads a copy of the tab, which leaves the pages in its history as they are."""
    copy = tab.duplicate()
    shown = screen(copy)
    copy.close()
    return shown


def play_at_random(tab, dice):
    """It may leave the clock running, a question unanswered or a Sunday half dealt."""
    labels = [
        "Run the week", "Open the doors", "Resume", "Brisk", "Cross off Omelet", "Restore Omelet",
        "Star Quiche", "Start over", "Give up the week", "Read the rules", "Sunday",
    ]
    for _ in range(dice.randint(1, 4)):
        answers = tab.labels("dialog[open] button")
        tab.click(dice.choice(answers or [it for it in tab.labels("button:enabled") if it in labels]))


def any_return_shows_what_a_reload_would(browser):
    dice = random.Random(1)
    tab = browser.open_tab()
    tab.click("Mute")
    for _ in range(2):
        play_at_random(tab, dice)
        tab.go_elsewhere()
        tab.go_to_the_game()

    # The game is at every second place in the history.
    place = 4
    for _ in range(20):
        play_at_random(tab, dice)
        next_place = dice.choice([it for it in [0, 2, 4] if it != place])
        tab.go(next_place - place)
        place = next_place
        assert screen(tab) == what_a_reload_would_show(tab)


for check in [
    back_shows_the_week_as_it_was_last_played,
    back_forward_and_a_reload_agree,
    any_return_shows_what_a_reload_would,
]:
    print(check.__name__, flush=True)
    with new_browser() as browser:
        check(browser)
