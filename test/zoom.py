#!/usr/bin/env python3
"""Checks that no touch zooms the page, which a page test can't see."""
from chromium import open_tab

MENU_BUTTON = '[aria-label="Pick a pond"]'
CLOVER = ".choices > :nth-child(4)"


def spread(tab, middle, start=100, end=170):
    def fingers(gap):
        return (1, (middle[0] - gap / 2, middle[1])), (2, (middle[0] + gap / 2, middle[1]))

    tab.touch("Start", *fingers(start))
    for step in range(1, 8):
        tab.touch("Move", *fingers(start + (end - start) * step / 7))
    tab.touch("End")
    tab.wait(0.1)


def expect_all_in_view(tab, after):
    view = tab.run("['scale', 'pageLeft', 'pageTop'].map(name => visualViewport[name])")
    assert view == [1, 0, 0], f"after {after}, the zoom and the corner are {view}"


def check_spread_on_menu(tab):
    tab.visit(390, 800, is_phone=True)
    tab.tap(MENU_BUTTON)
    spread(tab, tab.middle(".ponds"))
    expect_all_in_view(tab, "a spread on the menu")
    tab.tap(CLOVER)
    expect_all_in_view(tab, "picking the Clover")
    assert tab.score() == ["0 / 48", "0:00.0"], tab.score()


with open_tab() as tab:
    check_spread_on_menu(tab)
