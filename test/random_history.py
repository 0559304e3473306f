#!/usr/bin/env -S python3 -B
"""One tab plays at random at several places in its history, and goes Back and Forward among them."""
import random

from chromium import new_browser


def screen(tab):
    """All that's shown, with the names of the controls that are on or pressed."""
    return tab.run("""[
        document.querySelector("main").textContent, document.querySelector("header").textContent,
        ...[...document.querySelectorAll("dialog[open]")].map(it => it.textContent),
        ...[...document.querySelectorAll("button:enabled")].map(it => [it.ariaLabel, it.ariaPressed]),
    ]""")


def what_a_reload_would_show(tab):
    """Loads a duplicate of the tab, which pauses it but leaves its pages as they are."""
    copy = tab.duplicate()
    shown = screen(copy)
    copy.close()
    return shown


def play_at_random(tab, dice):
    """It may leave a question unanswered, or the rules open."""
    labels = [
        "Run the week", "Open the doors", "Resume", "Brisk", "Cross off Omelet", "Restore Omelet",
        "Star Quiche", "Start over", "Give up the week", "Read the rules", "Sunday",
    ]
    for _ in range(dice.randint(1, 4)):
        answers = tab.labels("dialog[open] button")
        tab.click(dice.choice(answers or [it for it in tab.labels("button:enabled") if it in labels]))


def any_return_shows_what_a_reload_would(browser):
    dice = random.Random(1)
    tab = browser.open_tab()
    tab.click("Mute")

    # Chromium may give the game a new process after each visit to another site.
    places = [0]
    for sites in [[True], [True, False], [False]]:
        play_at_random(tab, dice)
        for is_same_site in sites:
            tab.go_elsewhere(is_same_site)
        tab.go_to_the_game()
        places.append(places[-1] + len(sites) + 1)

    place = places[-1]
    for _ in range(20):
        play_at_random(tab, dice)
        expected = what_a_reload_would_show(tab)
        next_place = dice.choice([it for it in places if it != place])
        dice.choice([tab.go, tab.jump])(next_place - place)
        place = next_place
        assert screen(tab) == expected


with new_browser() as browser:
    any_return_shows_what_a_reload_would(browser)
