// Help that's drawn on the pond: a route to follow, the lesson's pointer, and a warning.
import browser
import ../rules/lizard { Lizard, low_breath }
import ../rules/plane { Point, angle_of, distance }
import ./brush { Brush, ink }

const arrow_spacing = 38.0

pub fn paint_route(brush: Brush, route: [Point], time: F64) {
  // The arrows march along it.
  var to_next_arrow = (time * 30.0).floor_mod(arrow_spacing)
  for at in 1..route.size {
    (from, to) = (route[at - 1], route[at])
    length = distance(from, to)
    while to_next_arrow < length {
      brush.at(from.mix(to, to_next_arrow / length), angle_of(to - from), () => {
        brush.curve("M-3 -5L3 0L-3 5", "rgb(12 84 84 / 0.55)", 2.8)
      })

      to_next_arrow += arrow_spacing
    }

    to_next_arrow -= length
  }
}

// A player's eyes are on the lizard, so the last of its breath is shown there too.
pub fn paint_breath(brush: Brush, lizard: Lizard) {
  if lizard.gait is not :sprinting or lizard.breath >= low_breath { return }
  brush.upright_at(lizard.place, () => {
    brush.curve("M-24 -50h48", ink, 12)
    brush.curve("M-24 -50h{48.0 * lizard.breath / low_breath}", "#ff6b7f", 7)
  })
}

pub fn paint_pointer(brush: Brush, place: Point) {
  brush.upright_at(place, () => brush.shape("M0 0V27L7 21L12 31L17 29L12 19H21Z", "white", edge: 2))
}
