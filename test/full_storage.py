#!/usr/bin/env -S python3 -B
"""A reload after the browser's real storage has filled up, with another tab's game in it."""
from chromium import new_browser
from playing import has_no_week

FILL = """for (let size = 1 << 22, filler = ""; size >= 1; size >>= 1) {
    try { AREA.setItem("filler", filler + "x".repeat(size)); filler += "x".repeat(size) } catch {}
}"""

for areas, expected in [
    (["localStorage"], ["Quiche", "Croque"]),
    (["sessionStorage"], ["Quiche", "Croque"]),
    (["localStorage", "sessionStorage"], []),
]:
    print("With full", *areas, flush=True)
    with new_browser() as browser:
        first = browser.open_tab()
        for label in ["Mute", "Run the week", "Cross off Quiche"]:
            first.click(label)
        second = browser.open_tab()
        second.click("Cross off Omelet")
        for area in areas:
            first.run(FILL.replace("AREA", area))
        first.click("Cross off Croque")
        second.click("Cross off Steak frites")
        for _ in range(2):
            first.reload()
            assert first.texts(".crossed .name") == expected, first.texts(".crossed .name")
            assert has_no_week(first) == (expected == [])
