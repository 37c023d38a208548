// Opens the page for a test, works it, and reads back its words.
import test_tabs { BrowserTab, css, open_blank_tab, wait }
import ../rules/levels { Level }
import ../rules/plane { Point, origin, point }

pub const canvas = css("canvas")

// On a screen of this size, a unit of the pond is one pixel.
pub const large_screen = point(1290, 920)

// Here it's half a pixel, which is quicker to paint.
pub const small_screen = point(645, 540)

// A first visit, with the lesson playing at 20 frames a second.
pub fn open_page(
  size: Point = small_screen,
  pixel_ratio: F64 = 1.0,
  has_touch_screen: Bool = false,
  browser: Str = "tab",
) -> BrowserTab {
  tab = open_blank_tab(browser: browser)
  if has_touch_screen { tab.add_touch_screen() }
  tab.resize(size.x.to_int_clamped(), size.y.to_int_clamped(), pixel_ratio: pixel_ratio)
  tab.set_frame_rate(20)
  tab.visit("/")
  tab
}

// The Soap Dish, with the lesson over.
pub fn open_game(size: Point = small_screen) -> BrowserTab {
  tab = open_page(size: size)
  tab.click("My turn")
  wait(200ms)
  tab
}

pub fn open_with_records(saved: Str) -> BrowserTab {
  tab = open_page()
  tab.store(:local, "records", saved)
  tab.reload()
  tab
}

pub fn pick_pond(tab: BrowserTab, level: Level) {
  tab.click("Pick a pond")
  tab.click(css(".choices strong", text: level.title))
}

// A key that's down repeats, here every tenth of a second.
pub fn keep_holding(tab: BrowserTab, key: Str, time: Duration) {
  for _ in 0..time.ms() / 100 {
    wait(100ms)
    tab.key_repeat(key)
  }
}

// Holds a key and a modifier, such as "ctrl", for long enough that a dash would run the clock.
pub fn hold_shortcut(tab: BrowserTab, modifier: Str, key: Str) {
  tab.key_down(modifier)
  tab.key_down(key)
  keep_holding(tab, key, 300ms)
  tab.key_up(key)
  tab.key_up(modifier)
}

pub fn right_click_water(tab: BrowserTab) {
  point_at(tab, origin)
  tab.right_click(canvas)
  wait(300ms)
}

// Where places on the pond are on the canvas. That's worked out by hand, so as not to trust the
// camera, and so this fails the test unless the tab is a `large_screen` or a `small_screen`.
pub fn pixels_of(tab: BrowserTab, places: [Point]) -> List<Point> {
  box = tab.bounding_box(canvas)
  size = point(box.width, box.height)
  expect size == large_screen or size == small_screen
  scale = if size == large_screen { 1.0 } else { 0.5 }
  places.map(place => place * scale + size / 2.0)
}

pub fn point_at(tab: BrowserTab, place: Point) {
  pixel = pixels_of(tab, [place])[0]
  tab.point_at(canvas, pixel.x, pixel.y)
}

pub fn advice(tab: BrowserTab) -> Text { tab.texts(css(".advice")).join("") }
pub fn score(tab: BrowserTab) -> List<Text> { tab.texts(css("#aboard, #time")) }
