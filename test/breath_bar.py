#!/usr/bin/env python3
"""Checks that the breath bar's fill is as tall as its track, and turns from mint to red.

A page test can read only a canvas's pixels, so this reads them from screenshots.
"""
from chromium import open_tab

MINT = [0x9B, 0xE8, 0xCF]
RED = [0xFF, 0x6B, 0x7F]


def expect_fill(tab, breath, color):
    rows = tab.pixels("progress")
    height, width = len(rows), len(rows[0])
    assert height == 9
    for along in [0.1, 0.25, 0.4, 0.6, 0.75, 0.9]:
        if abs(along - breath) < 0.05:
            continue  # The fill's end is round.
        filled = sum(row[round(width * along)] == color for row in rows)
        expected = height if along < breath else 0
        assert filled == expected, f"at {breath:.0%}, {filled} of {height} pixels are filled at {along}"


with open_tab() as tab:
    tab.visit(645, 540)
    tab.click(".welcome button")
    expect_fill(tab, 1, MINT)

    # Seven seconds of circling take half of the lizard's breath.
    tab.mouse("Pressed", 200, 300)
    tab.wait(7)
    expect_fill(tab, 0.5, MINT)
    tab.mouse("Released", 200, 300)

    # This circles a spot that's 370 units left of the middle, and 40 below it.
    tab.click('[aria-label="Start this pond again"]')
    tab.mouse("Pressed", 137.5, 290)
    for seconds, time, breath, color in [(10.4, "0:10.3", 0.26, MINT), (0.3, "0:10.6", 0.24, RED)]:
        tab.wait(seconds)
        assert tab.score()[1] == time, tab.score()
        expect_fill(tab, breath, color)
