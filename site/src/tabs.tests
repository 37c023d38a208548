// Opens the page for a test, and reads back its words and its pixels.
import test_tabs { BrowserTab, TestColor, css, open_blank_tab, wait }
import ./rules/levels { Level }
import ./rules/plane { Point, point }

pub const canvas = css("canvas")

// On a screen of this size, a unit of the pond is one pixel.
pub const screen = point(1290, 920)

// Here it's half a pixel, which is quicker to paint.
pub const small_screen = point(645, 540)

pub fn open_page(
  size: Point = small_screen,
  has_touch_screen: Bool = false,
  browser: Str = "tab",
) -> BrowserTab {
  tab = open_blank_tab(browser: browser)
  if has_touch_screen { tab.add_touch_screen() }
  tab.resize(size.x.to_int_clamped(), size.y.to_int_clamped())
  tab.set_frame_rate(20)
  tab.visit("/")
  tab
}

pub fn open_game(size: Point = small_screen) -> BrowserTab {
  tab = open_page(size: size)
  tab.click("My turn")
  wait(200ms)
  tab
}

pub fn pick_pond(tab: BrowserTab, level: Level) {
  tab.click("Pick a pond")
  tab.click(css(".choices strong", text: level.title))
}

pub fn point_at(tab: BrowserTab, place: Point) {
  pixel = (place + small_screen) / 2.0
  tab.point_at(canvas, pixel.x, pixel.y)
}

// Looks near `place` for the green of its scales.
pub fn shows_lizard_at(tab: BrowserTab, place: Point) -> Bool {
  List
    .filled_by(25, step => place + point(F64(step % 5 - 2), F64(step / 5 - 2)) * 6.0)
    .any(spot => color_on_pond(tab, spot) == TestColor { r: 31, g: 191, b: 92, a: 255 })
}

pub fn color_on_pond(tab: BrowserTab, place: Point) -> TestColor {
  tab.color_at(canvas, place.x + screen.x / 2.0, place.y + screen.y / 2.0)
}

pub fn advice(tab: BrowserTab) -> Text { tab.texts(css(".advice")).join("") }
pub fn score(tab: BrowserTab) -> List<Text> { tab.texts(css("#aboard, #time")) }

pub fn open_with_records(saved: Str) -> BrowserTab {
  tab = open_page()
  tab.store(:local, "records", saved)
  tab.reload()
  tab
}

// Looks across `place` for a skin, each of which is brighter in one color than any tile.
pub fn shows_froglet_at(tab: BrowserTab, place: Point) -> Bool {
  [-9.0, -6.0, -3.0, 0.0, 3.0, 6.0, 9.0]
    .map(x => color_on_pond(tab, place + point(x, 0)))
    .any(color => color.r == 255 or color.b == 255 or (color.g > 220 and color.b < 70))
}
