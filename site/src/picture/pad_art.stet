// The lily pads. They have no circle on them, and no gap that a ring could show through.
import browser
import math { tau }
import ../rules/game { Game }
import ../rules/plane { Point, direction, origin, point }
import ../rules/pond { pad_radius }
import ./brush { Brush, ink, shade }

pub const leaf = "#1d7f45"
const light_leaf = "#2f9a50"
const vein = "#62bd66"
const edge = 2.4
const vein_count = 12

pub fn paint_pads(brush: Brush, game: Game, time: F64) {
  for pad, middle in game.crowd.pond.pads {
    is_inviting = game.caiman.is_asleep() and game.crowd.count_sitting(pad) > 0

    // It bounces like a trampoline, darker as it dips and brighter as it springs up. Its rim keeps
    // within 3 units of the rules', since the next foot may be about to land.
    dip = dip_of(game, pad)
    radius = pad_radius - edge / 2.0 + 2.5 * dip.abs()
    brush.upright_at(middle, () => {
      brush.oval(0, 7.0 - 16.0 * min(dip, 0.4), pad_radius, pad_radius, shade)
      paint_leaf(brush, radius, point(0, 26.0 * dip), 2.4 * F64(pad) + 0.8)
      light = if dip > 0.0 { "0 30 20" } else { "220 255 150" }
      brush.oval(0, 0, radius - edge / 2.0, radius - edge / 2.0, "rgb({light} / {0.6 * dip.abs()})")
      if is_inviting { paint_invitation(brush, radius - edge / 2.0, time) }
    })
  }
}

// This is 1 as a foot comes down, and then swings either side of 0 until the pad is still.
fn dip_of(game: Game, pad: Int) -> F64 {
  stamp = game.stamps.last_where(stamp => stamp.pad == pad) else return 0
  (1.0 - stamp.age).powi(2) * (stamp.age * 20.0).cos()
}

// The leaf glows, and a footprint beats in its middle.
fn paint_invitation(brush: Brush, radius: F64, time: F64) {
  beat = 0.5 + 0.5 * (time * 6.0).sin()
  brush.oval(0, 0, radius, radius, "rgb(150 255 70 / {0.1 + 0.35 * beat})")
  brush.pen.scale(0.95 + 0.35 * beat, 0.95 + 0.35 * beat)
  toes = "M0 9V-12M0 7L-9 -7M0 7L9 -7"
  brush.curve(toes, ink, 8.4)
  brush.curve(toes, "white", 5)
}

// The veins run from `heart` to the rim, and the cleft points toward `angle`.
fn paint_leaf(brush: Brush, radius: F64, heart: Point, angle: F64) {
  brush.oval(0, 0, radius, radius, leaf)
  span = tau / F64(vein_count)
  for fold in 0..vein_count by 2 {
    paint_wedge(brush, radius, heart, angle + span * F64(fold), span, light_leaf)
  }

  for fold in 1..vein_count {
    brush.line([heart, heart.mix(direction(angle + span * F64(fold)) * radius, 0.88)], vein, 1.4)
  }

  paint_wedge(brush, radius, heart, angle - 0.17, 0.34, ink)
  brush.circle(origin, radius, ink, edge)
}

fn paint_wedge(brush: Brush, radius: F64, heart: Point, from: F64, span: F64, color: Str) {
  brush.follow([heart])
  brush.pen.arc(0, 0, radius, from, from + span)
  brush.pen.fill_style = color
  brush.pen.fill()
}
