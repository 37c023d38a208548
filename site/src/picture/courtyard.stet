// Everything that holds still: the leaves, the pond's floor and its rim.
import browser
import math { pi, tau }
import ../rules/levels { Level }
import ../rules/plane { Point, angle_of, point }
import ../rules/pond { Pond }
import ./brush { Brush, speckle }
import ./tiles { outline, paint_tiles }

const rim_width = 34.0

pub fn paint_courtyard(brush: Brush, level: Level) {
  pond = level.pond()
  brush.pen.fill_style = "#0f3433"
  reach = brush.camera.size.length() / brush.camera.scale()
  brush.pen.fill_rect(-reach, -reach, 2.0 * reach, 2.0 * reach)
  paint_garden(brush, pond)
  brush.line(outline(pond, offset: rim_width), "rgb(0 20 20 / 0.35)", 22)
  paint_tiles(brush, level, is_lit: false)
  for width in [14.0, 34.0, 64.0, 110.0] { brush.line(outline(pond), "rgb(8 84 92 / 0.09)", width) }
  paint_rim(brush, pond)
}

fn paint_rim(brush: Brush, pond: Pond) {
  (inner, outer) = (outline(pond), outline(pond, offset: rim_width))
  for at in 0..inner.size - 2 by 2 {
    brush.follow(inner[at..at + 3] + outer[at..at + 3].reversed())
    brush.pen.close_path()
    brush.pen.fill_style = "hsl(36 62% {86.0 + 6.0 * speckle(at)}%)"
    brush.pen.fill()
    brush.stroke("#c9ab8a", 1.5)
  }

  brush.line(inner, "#fffaf0", 3)
}

// The leaves lean in toward the water, and the nearer ones are lighter.
fn paint_garden(brush: Brush, pond: Pond) {
  for layer in 0..5 {
    for at, root in outline(pond, offset: 560.0 - 105.0 * F64(layer)) {
      seed = layer * 1000 + at * 5
      if speckle(seed) < 0.55 { continue }
      angle = angle_of(-root) + (speckle(seed + 1) - 0.5) * 2.4
      color = "hsl({148.0 + 28.0 * speckle(seed + 2)} 48% {12.0 + 2.6 * F64(layer) + 6.0 * speckle(seed + 3)}%)"
      paint_leaf(brush, root, angle, 0.8 + 0.7 * speckle(seed + 4), color)
    }
  }

  for at, place in outline(pond, offset: 70) {
    if speckle(at + 77) > 0.9 {
      paint_flower(brush, place * (1.0 + 0.22 * speckle(at)), F64(at))
    }
  }
}

fn paint_leaf(brush: Brush, root: Point, angle: F64, size: F64, color: Str) {
  brush.at(root, angle, () => {
    brush.pen.scale(size, size)
    brush.shape("M0 0C15 -42 85 -38 130 0C85 38 15 42 0 0", color)
    veins = "M0 0H118M44 -22L22 0L44 22M70 -20L50 0L70 20M93 -13L78 0L93 13"
    brush.curve(veins, "rgb(4 30 30 / 0.3)", 1.8)
  })
}

fn paint_flower(brush: Brush, place: Point, angle: F64) {
  for petal in 0..5 {
    brush.at(place, angle + tau * F64(petal) / 5.0, () => {
      brush.shape("M0 0C6 -13 24 -9 21 2C19 9 6 7 0 0", "#f59ab3")
    })
  }

  brush.oval(place.x, place.y, 4.5, 4.5, "#ffe08a")
}
