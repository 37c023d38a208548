// What's on the surface: the rings, and the circle within which the caiman can hear.
import browser
import math { tau }
import ../rules/caiman { Caiman, earshot }
import ../rules/plane { Point, direction, distance }
import ../rules/pond { Pond }
import ../rules/ripples { Ring, half_width }
import ./brush { Brush, speckle }
import ./tiles { outline }

// Keeps whatever is painted off the bank.
pub fn on_water(brush: Brush, pond: Pond, paint: fn()) {
  brush.pen.save()
  brush.follow(outline(pond))
  brush.pen.clip()
  paint()
  brush.pen.restore()
}

// Each ring is a window onto the lit tiles, exactly as wide as the band in which it pushes.
pub fn paint_rings(brush: Brush, rings: [Ring], lit_tiles: CanvasPattern) {
  for ring in rings {
    (center, radius) = (ring.footfall.place, ring.radius())
    brush.pen.global_alpha = ring.strength().sqrt() * 0.72
    brush.pen.begin_path()
    brush.pen.arc(center.x, center.y, radius, 0, tau)
    brush.pen.stroke_style = lit_tiles
    brush.pen.line_width = half_width * 2.0
    brush.pen.stroke()
    brush.pen.global_alpha = ring.strength()
    brush.circle(center, radius + half_width - 1.0, "white", 2)
    brush.circle(center, radius - half_width + 1.0, "rgb(20 120 120 / 0.3)", 2)
    paint_glints(brush, ring)
  }

  brush.pen.global_alpha = 1
}

// Each glint flashes as the ring crosses a tile.
fn paint_glints(brush: Brush, ring: Ring) {
  for glint in 0..6 {
    chance = speckle(ring.footfall.place.x.to_int_clamped(-9999, 9999) + glint * 31)
    size = (ring.radius() * 0.16 + chance * 40.0).sin() * half_width
    if size < 1.0 { continue }
    brush.upright_at(ring.footfall.place + direction(chance * tau) * ring.radius(), () => {
      brush.pen.scale(size, size)
      brush.shape("M0 -1Q0 0 1 0Q0 0 0 1Q0 0 -1 0Q0 0 0 -1", "white")
    })
  }
}

// A paint that shows `picture` where it lies on the pond. The picture fills the camera's screen.
pub fn pattern_of(picture: HTMLCanvasElement, brush: Brush) -> CanvasPattern {
  pattern = brush.pen.create_pattern(picture, "no-repeat") else panic("the picture is blank")
  corner = brush.camera.to_pond(Point.zero())
  dot = direction(-brush.camera.turn())
    * (brush.camera.size.x / F64(picture.width) / brush.camera.scale())
  pattern.set_transform(a: dot.x, b: dot.y, c: -dot.y, d: dot.x, e: corner.x, f: corner.y)
  pattern
}

// The circle reddens as the lizard comes near.
pub fn paint_earshot(brush: Brush, caiman: Caiman, lizard: Point) {
  snout = caiman.snout()
  alarm = (1.0 - (distance(lizard, snout) - earshot) / 140.0).clamp(0, 1)
  brush.pen.save()
  brush.pen.global_alpha = 1.0 - caiman.depth()
  blush = "rgb(255 {185.0 - 95.0 * alarm} {195.0 - 75.0 * alarm} / 0.7)"
  brush.oval(snout.x, snout.y, earshot, earshot, blush)
  brush.pen.set_line_dash([tau * earshot / 56.0])
  brush.circle(snout, earshot, "#c2274f", 2.5 + 1.5 * alarm)
  brush.pen.restore()
}
