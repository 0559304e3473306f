#!/usr/bin/env -S python3 -B
"""The bistro's dark background fills the window. A page test can't read a screenshot's pixels."""
from chromium import new_browser, wait_until

NIGHT = (0x2B, 0x16, 0x18)


def check(tab, screen):
    for width, height in [(960, 1000), (1024, 1366), (2560, 1440)]:
        tab.resize(width, height)
        color = tab.color_at(width // 2, height - 1)
        assert color == NIGHT, f"{screen} at {width} by {height} has {color} at the bottom"


with new_browser() as browser:
    tab = browser.open_tab()
    tab.click("Mute")
    check(tab, "the briefing")
    for label in ["Open the doors", "Pause"]:
        tab.click(label)
    check(tab, "the evening")
    tab.hurry()
    tab.click("Resume")
    wait_until("the report", lambda: tab.texts(".total dd"))
    check(tab, "the report")
