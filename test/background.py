#!/usr/bin/env -S python3 -B
"""The bistro's dark background fills the window. A page test can't read a screenshot's pixels."""
from chromium import new_browser, wait_until

NIGHT = (0x2B, 0x16, 0x18)


def is_dark(color):
    """The panels cast shadows on the background, which only make it darker."""
    return all(channel <= limit for channel, limit in zip(color, NIGHT))


def check(tab, screen):
    for width, height in [(960, 1000), (1024, 1366), (2560, 1440), (360, 3000), (3400, 900)]:
        tab.resize(width, height)

        # The report is longer than most windows, so this looks at the foot of the page.
        right, bottom = tab.run("""scrollTo(0, 1e6),
            [document.documentElement.clientWidth - 1, Math.floor(scrollY) + innerHeight - 1]""")
        middle = bottom - height // 2
        for x, y in [(0, middle), (0, bottom), (right // 2, bottom), (right, bottom), (right, middle)]:
            color = tab.color_at(x, y)
            assert is_dark(color), f"{screen} at {width} by {height} has {color} at {x}, {y}"


with new_browser() as browser:
    tab = browser.open_tab()
    tab.click("Mute")
    check(tab, "the briefing")
    tab.click("Run the week")
    check(tab, "a week's briefing")
    for label in ["Open the doors", "Pause"]:
        tab.click(label)
    check(tab, "the evening")
    tab.hurry()
    tab.click("Resume")
    wait_until("the report", lambda: tab.texts(".total dd"))
    check(tab, "the report")
