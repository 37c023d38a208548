#!/usr/bin/env python3
"""Checks that no touch zooms the page, which a page test can't see."""
from chromium import open_tab

MENU_BUTTON = '[aria-label="Pick a pond"]'
CLOVER = ".choices > :nth-child(4)"


def slide(tab, *paths):
    """Puts a finger at the start of each path, moves them all to their ends, and lifts them."""
    for step in range(5):
        places = [[a + (b - a) * step / 4 for a, b in zip(start, end)] for start, end in paths]
        tab.touch("Move" if step else "Start", *enumerate(places))
    tab.touch("End")


def spread(tab, x, y, start=100, end=170):
    slide(tab, *[((x + side * start / 2, y), (x + side * end / 2, y)) for side in (-1, 1)])


def spread_narrowly(tab, x, y):
    """Both fingers start on the same thing, even if it's as small as a round button."""
    spread(tab, x, y, start=16, end=170)


def drag(tab, x, y):
    slide(tab, ((x, y), (x - 60, y - 60)))


def expect_all_in_view(tab, after):
    view = tab.run("['scale', 'pageLeft', 'pageTop'].map(name => visualViewport[name])")
    assert view == [1, 0, 0], f"after {after}, the zoom and the corner are {view}"


def check_spread_on_menu(tab):
    tab.visit(390, 800, is_phone=True)
    tab.tap(MENU_BUTTON)
    spread(tab, *tab.middle(".ponds"))
    expect_all_in_view(tab, "a spread on the menu")
    tab.tap(CLOVER)
    expect_all_in_view(tab, "picking the Clover")
    assert tab.score() == ["0 / 48", "0:00.0"], tab.score()


def show_welcome(tab):
    tab.run("""document.querySelector('[aria-label="Show me how"]').click()""")


def show_menu(tab):
    tab.run(f"document.querySelector('{MENU_BUTTON}').click()")


def show_victory(tab):
    """A win takes too long to play here, so this is an empty card with the same styles."""
    tab.run("""document.querySelector('.victory') ?? document.querySelector('main').append(
        Object.assign(document.createElement('section'), {className: 'placard victory'}))""")


SCREENS = [
    (show_welcome, "main > *, header > *, button"),
    (show_menu, "dialog, dialog button"),
    (show_victory, ".victory"),
]


def check_every_gesture_everywhere(tab, width, height, is_phone):
    """The window's corners are where the menu's backdrop is."""
    corners = [(4, 4), (width - 4, height - 4)]
    for show, parts in SCREENS:
        tab.visit(width, height, is_phone)
        show(tab)
        middles = [(x + wide / 2, y + tall / 2) for x, y, wide, tall in tab.boxes(parts)]
        for x, y in corners + [(x, y) for x, y in middles if y < height]:
            for gesture in [spread, spread_narrowly, drag]:
                tab.run("document.querySelector('footer button')?.click()")
                show(tab)
                tab.wait(0.1)
                gesture(tab, x, y)
                expect_all_in_view(tab, f"{show.__name__}, and {gesture.__name__} at {x}, {y}")


def check_remembered_zoom(tab):
    """A browser brings back a tab's zoom at a reload."""
    tab.visit(390, 800, is_phone=True)
    tab.send("Emulation.setPageScaleFactor", pageScaleFactor=1.5)
    tab.wait(0.2)
    expect_all_in_view(tab, "the browser brings back a zoom")


def check_menu_scrolls(tab):
    tab.visit(568, 320, is_phone=True)
    tab.tap(MENU_BUTTON)
    assert tab.middle("footer button")[1] > 320
    slide(tab, ((284, 280), (284, 20)))
    tab.wait(0.5)
    assert tab.middle("footer button")[1] < 300
    expect_all_in_view(tab, "scrolling the menu")


def after_a_dash(tab, has_second_finger):
    tab.visit(390, 800, is_phone=True)
    tab.tap(".welcome button")
    tab.touch("Start", (0, (195, 300)))
    for step in range(10):
        first, second = (0, (195 - 5 * step, 300)), (1, (195, 400 + 20 * step))
        if has_second_finger and step == 0:
            tab.touch("Start", first, second)
        tab.touch("Move", *([first, second] if has_second_finger else [first]))
        tab.wait(0.1)
    if has_second_finger:
        tab.touch("End", second)
    tab.wait(2)
    expect_all_in_view(tab, "a dash")
    assert tab.score()[1] == "0:02.9", tab.score()
    picture = tab.run("pond.toDataURL()")
    tab.touch("End")
    return picture


def check_second_finger(tab):
    assert after_a_dash(tab, True) == after_a_dash(tab, False), "a second finger changed the dash"


with open_tab() as tab:
    check_menu_scrolls(tab)
    check_second_finger(tab)
    check_every_gesture_everywhere(tab, 390, 800, is_phone=True)

    # A laptop's touch screen ignores the page's viewport tag, as an iPhone does for a pinch.
    check_every_gesture_everywhere(tab, 568, 320, is_phone=False)
    check_spread_on_menu(tab)
    check_remembered_zoom(tab)
