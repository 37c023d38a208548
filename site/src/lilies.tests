// Checks the lily pads on the page.
import math { tau }
import test_tabs { BrowserTab, TestColor, css, wait }
import ./rules/levels { Level }
import ./rules/plane { Point, direction, point }
import ./tabs { color_on_pond, open_page, pick_pond, screen }

with test_tabs

// A leaf's greens and its edge all have far less blue than a tile, even one in shadow.
fn is_leaf(color: TestColor) -> Bool { color.b < 110 }

fn spots_round(middle: Point, radius: F64) -> List<Point> {
  List.filled_by(24, step => middle + direction(tau * F64(step) / 24.0) * radius)
}

fn expect_rim_within_three(tab: BrowserTab, middle: Point) {
  expect spots_round(middle, 42).all(spot => is_leaf(color_on_pond(tab, spot)))
  expect not spots_round(middle, 48).any(spot => is_leaf(color_on_pond(tab, spot)))
}

test "every pad is painted darker than the tiles, just where a foot would stamp it" {
  set_time_limit(2m)
  level = each(Level.all)
  tab = open_page(size: screen)
  pick_pond(tab, level)
  wait(100ms)
  for middle in level.pond().pads { expect_rim_within_three(tab, middle) }
}

test "the menu's pictures show each pond's pads" {
  tab = open_page()
  tab.click("Pick a pond")
  counts =
    [1, 2, 3, 4, 5].map(at => tab.bounding_boxes(css(".choices > :nth-child({at}) .pad")).size)
  expect counts == [2, 3, 3, 4, 4]
}
