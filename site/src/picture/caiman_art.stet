// The caiman from above. In these shapes, x runs from its tail to its snout.
import browser
import ../rules/caiman { Caiman }
import ../rules/plane { Point, point }
import ./brush { Brush, ink, shade }

const hide = "#5d7a48"
const dark_hide = "#42603b"
pub const light_hide = "#7f9a5a"
pub const eye_yellow = "#ffd23f"

pub fn paint_caiman(brush: Brush, caiman: Caiman, time: F64) {
  depth = caiman.depth()
  sway = 16.0 * (time * 0.9).sin()
  body = silhouette(sway)
  brush.at(caiman.center - brush.camera.up() * 13.0, caiman.angle, () => brush.shape(body, shade))

  // It sinks by fading into its own shadow.
  brush.at(caiman.center - brush.camera.up() * (13.0 * depth), caiman.angle, () => {
    brush.pen.global_alpha = 1.0 - depth
    on_both_sides(brush, () => paint_legs(brush, time))
    brush.shape(body, hide, edge: 2.5)
    paint_scutes(brush, sway)
    on_both_sides(brush, () => paint_muzzle(brush))
  })
}

fn on_both_sides(brush: Brush, paint: fn()) {
  for _ in 0..2 {
    paint()
    brush.pen.scale(1, -1)
  }
}

fn silhouette(sway: F64) -> Text {
  "M208 0C208 -15 200 -21 186 -20C165 -17 145 -27 122 -34C106 -38 94 -34 84 -31"
    + "C50 -48 -60 -52 -112 -27C-160 -17 -200 -14 -250 {sway}C-200 10 -160 21 -112 27"
    + "C-60 52 50 48 84 31C94 34 106 38 122 34C145 27 165 17 186 20C200 21 208 15 208 0Z"
}

fn paint_legs(brush: Brush, time: F64) {
  for hip in [point(52, 32), point(-78, 31)] {
    brush.at(hip, 0.12 * (time * 1.1 + hip.x).sin(), () => {
      leg = "M14 0C18 22 4 33 -10 36L-19 46L-21 37L-33 38L-27 30L-36 24L-22 21C-12 18 -12 10 -14 0"
      brush.shape(leg, dark_hide, edge: 2.5)
    })
  }
}

fn paint_scutes(brush: Brush, sway: F64) {
  for column in 0..11 {
    x = F64(column) * 17.5 - 102.0
    spread = 15.5 - ((x + 12.0) / 42.0).powi(2)
    for row in -2..=2 {
      brush.oval(x, F64(row) * spread, 7, spread * 0.38, dark_hide)
      brush.oval(x + 1.0, F64(row) * spread, 4, 1.6, light_hide)
    }
  }

  for step in 0..8 {
    along = F64(step) / 9.0
    brush.oval(-120.0 - along * 130.0, sway * along.powi(3), 6, 8.0 - along * 7.5, dark_hide)
  }
}

fn paint_muzzle(brush: Brush) {
  for tooth in [point(139, 27), point(152, 22), point(166, 19), point(181, 18), point(193, 18)] {
    brush.at(tooth, -0.15, () => brush.shape("M-4 0L0 8L4 0Z", "#fffaf0", edge: 1.3))
  }

  brush.curve("M136 8Q155 5 178 6", light_hide, 3)
  brush.oval(194, 7, 6, 5, light_hide)
  brush.oval(195, 7, 2.6, 2, ink)
}

// When it's disturbed, one eye opens and follows the lizard.
pub fn paint_eyes(brush: Brush, caiman: Caiman, lizard: Point) {
  brush.pen.global_alpha = (1.0 - caiman.depth()).powi(2)
  for side in [-1.0, 1.0] {
    place = caiman.spot(114, 18.0 * side)
    if caiman.is_asleep() or side < 0.0 {
      brush.at(place, caiman.angle, () => paint_shut_eye(brush))
    } else {
      brush.upright_at(place, () => paint_glare(brush, lizard - place))
    }
  }

  brush.pen.global_alpha = 1
}

fn paint_shut_eye(brush: Brush) {
  brush.oval(0, 0, 14, 14, light_hide, edge: 2.2)
  brush.curve("M0 -9Q10 0 0 9", ink, 2.6)
}

fn paint_glare(brush: Brush, toward: Point) {
  look = brush.camera.on_screen(toward) * 6.0
  brush.oval(0, 0, 22, 22, light_hide, edge: 2.2)
  brush.oval(0, 0, 17, 17, eye_yellow, edge: 1.6)
  brush.oval(look.x, look.y * 0.6, 3.6, 12, ink)
}

pub fn paint_snores(brush: Brush, caiman: Caiman, time: F64) {
  for snore in 0..3 {
    age = (time * 0.3 + F64(snore) / 3.0).floor_mod(1)
    brush.upright_at(caiman.snout(), () => {
      brush.pen.translate(10.0 + 26.0 * age + 4.0 * (age * 9.0).sin(), -18.0 - 52.0 * age)
      brush.pen.scale(0.5 + age, 0.5 + age)
      brush.pen.global_alpha = min(4.0 * min(age, 1.0 - age), 1.0)
      brush.curve("M-5 -6H5L-5 6H5", ink, 5.4)
      brush.curve("M-5 -6H5L-5 6H5", "#fffaf0", 2.6)
    })
  }
}
