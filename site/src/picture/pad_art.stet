// The lily pads. They have no circle on them, and no gap that a ring could show through.
import browser
import math { tau }
import ../rules/game { Game }
import ../rules/plane { Point, direction, origin }
import ../rules/pond { pad_radius }
import ./brush { Brush, ink, shade }

pub const leaf = "#1d7f45"
const light_leaf = "#2f9a50"
const vein = "#62bd66"
const edge = 2.4
const vein_count = 12

pub fn paint_pads(brush: Brush, game: Game) {
  for pad, middle in game.crowd.pond.pads {
    brush.upright_at(middle, () => {
      brush.oval(0, 7, pad_radius, pad_radius, shade)
      paint_leaf(brush, pad_radius - edge / 2.0, origin, 2.4 * F64(pad) + 0.8)
    })
  }
}

// The veins run from `heart` to the rim, and the cleft points toward `angle`.
fn paint_leaf(brush: Brush, radius: F64, heart: Point, angle: F64) {
  brush.oval(0, 0, radius, radius, leaf)
  span = tau / F64(vein_count)
  for fold in 0..vein_count by 2 {
    paint_wedge(brush, radius, heart, angle + span * F64(fold), span, light_leaf)
  }

  for fold in 1..vein_count {
    brush.line([heart, heart.mix(direction(angle + span * F64(fold)) * radius, 0.88)], vein, 1.4)
  }

  paint_wedge(brush, radius, heart, angle - 0.17, 0.34, ink)
  brush.circle(origin, radius, ink, edge)
}

fn paint_wedge(brush: Brush, radius: F64, heart: Point, from: F64, span: F64, color: Str) {
  brush.follow([heart])
  brush.pen.arc(0, 0, radius, from, from + span)
  brush.pen.fill_style = color
  brush.pen.fill()
}
