// Reads the pond's pixels. The colors are spelled out here, so as not to trust the painter's.
import test_tabs { BrowserTab, TestColor }
import ../rules/plane { Point, point }
import ./tabs { canvas, pixels_of }

pub const yellow = TestColor { r: 255, g: 210, b: 63, a: 255 }
pub const white = TestColor { r: 255, g: 255, b: 255, a: 255 }
pub const warning_red = TestColor { r: 255, g: 107, b: 127, a: 255 }
pub const lizard_green = TestColor { r: 31, g: 191, b: 92, a: 255 }
pub const caiman_hide = TestColor { r: 93, g: 122, b: 72, a: 255 }
pub const caiman_eyelid = TestColor { r: 127, g: 154, b: 90, a: 255 }

// The froglets take these in turn.
pub const skins = [
  yellow,
  TestColor { r: 255, g: 138, b: 61, a: 255 },
  TestColor { r: 182, g: 226, b: 58, a: 255 },
  TestColor { r: 255, g: 176, b: 46, a: 255 },
  TestColor { r: 108, g: 184, b: 255, a: 255 },
]

// This is quicker than asking for one place at a time.
pub fn colors_on_pond(tab: BrowserTab, places: [Point]) -> List<TestColor> {
  pixels_of(tab, places).map(pixel => tab.color_at(canvas, pixel.x, pixel.y))
}

pub fn color_on_pond(tab: BrowserTab, place: Point) -> TestColor { colors_on_pond(tab, [place])[0] }

// Looks near `place` for the green of its scales.
pub fn shows_lizard_at(tab: BrowserTab, place: Point) -> Bool {
  spots = List.filled_by(25, step => place + point(F64(step % 5 - 2), F64(step / 5 - 2)) * 6.0)
  colors_on_pond(tab, spots).has(lizard_green)
}

// Looks across `place` for a skin, each of which is brighter in one color than any tile.
pub fn shows_froglet_at(tab: BrowserTab, place: Point) -> Bool {
  spots = [-9.0, -6.0, -3.0, 0.0, 3.0, 6.0, 9.0].map(x => place + point(x, 0))
  colors_on_pond(tab, spots)
    .any(color => color.r == 255 or color.b == 255 or (color.g > 220 and color.b < 70))
}
