#!/usr/bin/env python3
"""Checks that the breath bar can be read with forced colors on, which a page test can't turn on."""
from chromium import open_tab

MARGIN = 4


def brightness(color):
    parts = [part / 255 for part in color]
    red, green, blue = [p / 12.92 if p <= 0.04045 else ((p + 0.055) / 1.055) ** 2.4 for p in parts]
    return 0.2126 * red + 0.7152 * green + 0.0722 * blue + 0.05


def stands_out(color, behind):
    """This is the contrast that WCAG asks of a graphic."""
    return max(brightness(color) / brightness(behind), brightness(behind) / brightness(color)) >= 3


def read_bar(tab):
    """Returns the bar and its margin, as rows of whether each pixel stands out from the panel."""
    rows = tab.pixels("progress", MARGIN)
    return [[stands_out(color, rows[0][0]) for color in row] for row in rows]


def start(tab, theme):
    features = {"forced-colors": "active", "prefers-color-scheme": theme}
    tab.send("Emulation.setEmulatedMedia", features=[{"name": n, "value": v} for n, v in features.items()])
    tab.visit(645, 540, is_phone=True)
    tab.tap(".welcome button")


def expect_bar(tab, theme, breath):
    rows = read_bar(tab)
    middle, width = len(rows) // 2, len(rows[0]) - 2 * MARGIN
    name = f"{theme}, with {breath:.0%} of the breath"
    for x in range(4, width - 4):
        column = [row[MARGIN + x] for row in rows]
        if abs(x - breath * width) > 2:
            assert column[middle] == (x < breath * width), f"{name}: the fill is wrong at {x}"
        assert any(column[:middle]) and any(column[middle:]), f"{name}: the track is gone at {x}"
    assert any(rows[middle][-MARGIN - 1:]), f"{name}: the track has no end"


with open_tab() as tab:
    for theme in ["light", "dark"]:
        start(tab, theme)
        expect_bar(tab, theme, 1)

        # The lizard circles a finger that's held still. Under a quarter, the bar has other styles.
        tab.touch("Start", (0, (200, 300)))
        for seconds, breath in [(7, 0.5), (4.2, 0.2), (2.9, 0)]:
            tab.wait(seconds)
            expect_bar(tab, theme, breath)
        tab.touch("End")
