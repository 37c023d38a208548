// The mint and pink enamel on the pond's floor.
import browser
import math { tau }
import ../rules/levels { Level }
import ../rules/plane { Point, angle_of, point }
import ../rules/pond { Pond }
import ./brush { Brush, speckle }

const tile_size = 20.0

// The bank, moved out from the middle by `offset`, as a closed line.
pub fn outline(pond: Pond, offset: F64 = 0.0) -> List<Point> {
  List.filled_by(181, step => {
    bank = pond.bank_at(tau * F64(step) / 180.0)
    bank + bank.normalize_or_zero() * offset
  })
}

// Each pond has a mosaic of its own, inside a checkered border.
fn is_pink(level: Level, place: Point, room: F64) -> Bool {
  if room < 42.0 { return is_stripe(place.x + place.y + 1.0, 40, 0.5) }
  match level {
    :soap_dish => is_stripe(place.x.abs() + place.y.abs() + 1.0, 160, 0.25)
    :jelly_bean => is_stripe(place.y + 34.0 * (place.x / 51.0).cos(), 140, 0.3)
    :peanut => is_stripe(point(place.x.abs() - 300.0, place.y).length(), 120, 0.34)
    :clover => 10.0 < from_lattice(place.x) + from_lattice(place.y) < 50.0
    :lazy_susan => is_stripe(angle_of(place) + place.length() / 260.0, tau / 7.0, 0.34)
  }
}

fn is_stripe(across: F64, period: F64, share: F64) -> Bool {
  across.floor_mod(period) < period * share
}

fn from_lattice(across: F64) -> F64 { (across.floor_mod(160) - 80.0).abs() }

// Lit tiles are the floor as it looks through a ring.
pub fn paint_tiles(brush: Brush, level: Level, is_lit: Bool) {
  pond = level.pond()
  brush.follow(outline(pond))
  brush.pen.fill_style = if is_lit { "#ffffff" } else { "#6bb5a6" }
  brush.pen.fill()
  for row in -21..=21 {
    for column in -32..=32 {
      place = point(F64(column), F64(row)) * tile_size
      room = pond.room_at(place)
      if room < -tile_size * 0.75 { continue }
      glaze = speckle(row * 97 + column)
      light = if is_lit { 79.0 + glaze * 19.0 } else { 64.0 + glaze * 6.0 }
      color = if is_pink(level, place, room) {
        "hsl(345 78% {light + 12.0}%)"
      } else {
        "hsl(162 {light - 20.0}% {light}%)"
      }

      paint_tile(brush, place, color)
    }
  }
}

fn paint_tile(brush: Brush, place: Point, color: Str) {
  side = tile_size - 1.6
  brush.pen.fill_style = color
  brush.pen.begin_path()
  brush.pen.round_rect(place.x - side / 2.0, place.y - side / 2.0, side, side, 3.5)
  brush.pen.fill()
  gleam = [point(-6, 0), point(-6, -6), point(1, -6)]
  brush.line(gleam.map(corner => place + corner), "rgb(255 255 255 / 0.2)", 1.6)
}
