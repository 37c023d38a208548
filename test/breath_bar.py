#!/usr/bin/env python3
"""Checks that the breath bar's fill is as tall as its track.

A page test can read only a canvas's pixels, so this reads them from screenshots.
"""
from chromium import open_tab

MINT = [0x9B, 0xE8, 0xCF]


def expect_fill(tab, breath):
    rows = tab.pixels("progress")
    height, width = len(rows), len(rows[0])
    assert height == 9
    for along in [0.1, 0.25, 0.4, 0.6, 0.75, 0.9]:
        filled = sum(row[round(width * along)] == MINT for row in rows)
        expected = height if along < breath else 0
        assert filled == expected, f"at {breath:.0%}, {filled} of {height} pixels are filled at {along}"


with open_tab() as tab:
    tab.visit(645, 540)
    tab.click(".welcome button")
    expect_fill(tab, 1)

    # Seven seconds of circling take half of the lizard's breath.
    tab.mouse("Pressed", 200, 300)
    tab.wait(7)
    expect_fill(tab, 0.5)
