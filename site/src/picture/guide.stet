// Help that's drawn on the pond: a route to follow, and the pointer that follows it in the lesson.
import browser
import ../rules/plane { Point, angle_of, distance }
import ./brush { Brush, ink }

const arrow_spacing = 38.0

pub fn paint_route(brush: Brush, route: [Point], time: F64) {
  // The arrows march along it.
  var to_next_arrow = (time * 30.0).floor_mod(arrow_spacing)
  for at in 1..route.size {
    (from, to) = (route[at - 1], route[at])
    length = distance(from, to)
    while to_next_arrow < length {
      brush.at(from.mix(to, to_next_arrow / length), angle_of(to - from), () => {
        brush.curve("M-3 -5L3 0L-3 5", "rgb(12 84 84 / 0.55)", 2.8)
      })

      to_next_arrow += arrow_spacing
    }

    to_next_arrow -= length
  }
}

pub fn paint_pointer(brush: Brush, place: Point) {
  brush.upright_at(place, () => brush.shape("M0 0V27L7 21L12 31L17 29L12 19H21Z", "white", edge: 2))
}
