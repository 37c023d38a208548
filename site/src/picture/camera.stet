// How the pond is fitted to the screen. On a tall screen it's given a quarter turn.
import math { pi }
import ../rules/plane { Point, direction, origin, point }

// Every pond fits in this, along with its bank.
const scene = point(1290, 830)

// The water, and the lizard's path round it, fit in this.
const play_area = point(1190, 745)

// `size` is the screen's, in CSS pixels, and `focus` is the spot on the pond that's in its middle.
pub data Camera { size: Point, focus: Point = origin, zoom: F64 = 1.0 }

pub fn Camera.is_turned(self) -> Bool { @size.y > @size.x }

pub fn Camera.turn(self) -> F64 {
  if @is_turned() { pi / 2.0 } else { 0.0 }
}

// The direction on the pond that's up on the screen. Height is drawn that way too.
pub fn Camera.up(self) -> Point { direction(-pi / 2.0 - @turn()) }

// The pixels that style.css needs for its panels, at each side and at the top and bottom.
table margin_for(is_sideways_phone: Bool, is_narrow: Bool) -> Point {
  false | false => point(0, 76)
  false | true  => point(0, 106)
  true  | false => point(104, 28)
  true  | true  => point(104, 46)
}

fn Camera.is_sideways_phone(self) -> Bool { @size.y < min(@size.x, 480.0) }
fn Camera.margin(self) -> Point { margin_for(@is_sideways_phone(), @size.x < 640.0) }

// How much of the screen's middle is clear of the panels. A tiny window still shows a pond.
fn Camera.clearing(self) -> Point {
  room = @size - @margin() * 2.0
  point(max(room.x, @size.x / 4.0), max(room.y, @size.y / 4.0))
}

// The top left and bottom right of the pixels that style.css leaves clear beside the victory card.
fn Camera.room_at_victory(self) -> (Point, Point) {
  if @is_sideways_phone() { return (point(112, 62), @size - point(250, 28)) }
  (point(6, @margin().y), @size - point(6, if @size.y < 640.0 { 175.0 } else { 250.0 }))
}

// The camera that shows the whole of each (center, radius) beside the victory card, as large as it
// can up to a zoom of `closest`.
pub fn Camera.framing(size: Point, circles: [(Point, F64)], closest: F64) -> Camera {
  usual = Camera { size }
  var low = point(F64.infinity(), F64.infinity()), high = -low
  for (center, radius) in circles {
    (pixel, reach) = (usual.to_screen(center), point(radius, radius) * usual.scale())
    low = low.min(pixel - reach)
    high = high.max(pixel + reach)
  }

  (from, to) = usual.room_at_victory()
  fit = (to - from).max(size / 8.0).over(high - low)  // A tiny window may have no room at all.
  centered = Camera {
    size,
    focus: usual.to_pond(low.mix(high, 0.5)),
    zoom: min(min(fit.x, fit.y), closest),
  }

  Camera { ..centered, focus: centered.to_pond(size - from.mix(to, 0.5)) }
}

// The usual camera, drawn back if need be to show all that this one does. It goes by quarters, so
// that it seldom changes as this one drifts.
pub fn Camera.overview(self) -> Camera {
  usual = Camera { size: @size }
  shift = (usual.to_screen(@focus) * 2.0 - @size).over(@size).max_abs_component()
  Camera { ..usual, zoom: min(4.0 / ((shift + 1.0 / @zoom) * 4.0).ceil(), 1.0) }
}

// Pixels to a unit of the pond.
pub fn Camera.scale(self) -> F64 {
  min(@fit(scene, @size), @fit(play_area, @clearing())) * @zoom
}

fn Camera.fit(self, area: Point, pixels: Point) -> F64 {
  shown = if @is_turned() { point(area.y, area.x) } else { area }
  min(pixels.x / shown.x, pixels.y / shown.y)
}

pub fn Camera.to_screen(self, place: Point) -> Point {
  (place - @focus).rotate(direction(@turn())) * @scale() + @size / 2.0
}

// The way that an arrow on the pond points on the screen, as a unit arrow.
pub fn Camera.on_screen(self, arrow: Point) -> Point {
  arrow.normalize_or_zero().rotate(direction(@turn()))
}

// Turns an arrow from the screen's directions to the pond's, and keeps its length.
pub fn Camera.unturned(self, arrow: Point) -> Point { arrow.rotate(direction(-@turn())) }

pub fn Camera.to_pond(self, pixel: Point) -> Point {
  @unturned((pixel - @size / 2.0) / @scale()) + @focus
}
