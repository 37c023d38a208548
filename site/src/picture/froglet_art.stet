// Froglets: wide-eyed in the water, flailing in the air, and smug in their towers.
import browser
import math { tau }
import ../rules/caiman { Caiman }
import ../rules/froglet { Flight, Froglet, Perch, flight_seconds }
import ../rules/game { Game }
import ../rules/plane { Point, distance, origin, point }
import ./brush { Brush, ink, shade }
import ./camera { Camera }

const skins = ["#ffd23f", "#ff8a3d", "#b6e23a", "#ffb02e", "#6cb8ff"]

const flight_height = 130.0
const storey_height = 17.0

// Paints those that `is_wanted` picks.
pub fn paint_froglets(brush: Brush, game: Game, time: F64, is_wanted: fn(Froglet) -> Bool) {
  froglets = game.crowd.froglets
  for index in painting_order(brush.camera, froglets).filter(index => is_wanted(froglets[index])) {
    (froglet, skin) = (froglets[index], skins[index % skins.size])
    look = brush.camera.on_screen(game.lizard.place - froglet.place)
    brush.upright_at(froglet.place, () => match froglet.doing {
      :floating => paint_swimmer(brush, skin, look, time + F64(index) * 1.7)
      :flying(flight) => paint_flier(
        brush,
        skin,
        flight,
        game.crowd.landing_level(index),
        if index % 2 == 0 { tau } else { -tau },
      )
      :on_pad(_) => paint_sitter(brush, skin, look)
      :aboard(perch) => paint_rider(brush, skin, perch, game, time)
    })
  }
}

// The towers and then the rest, each from the back of the pond to the front. A tower is painted
// from the top down, so that every face shows.
fn painting_order(camera: Camera, froglets: [Froglet]) -> List<Int> {
  claim is_permutation(result, range_list(0, froglets.size))

  // No tower is painted over a froglet that's still loose.
  claim every later in 0..result.size {
    every earlier in 0..later {
      if froglets[result[later]].is_aboard() { froglets[result[earlier]].is_aboard() }
    }
  }

  var order = List.filled_by(froglets.size, index => index)
  order.sort_by(index => {
    froglet = froglets[index]
    (
      Int(not froglet.is_aboard()),
      camera.to_screen(froglet.place).y.to_int_clamped(),
      -level_of(froglet),
    )
  })

  order
}

fn level_of(froglet: Froglet) -> Int {
  if froglet.doing is :aboard(perch) { perch.level } else { 0 }
}

fn paint_swimmer(brush: Brush, skin: Str, look: Point, time: F64) {
  brush.oval(0, 8, 12, 7, shade)
  knee = 12.0 + 2.5 * (time * 4.0).sin()
  legs = "M-5 3L{-knee} 7L-8 13M5 3L{knee} 7L8 13"
  brush.curve(legs, shade, 5.5)
  brush.curve(legs, skin, 3)
  brush.pen.translate(0, (time * 2.2).sin())
  paint_body(brush, skin)
  paint_open_eyes(brush, look)
  brush.curve("M-4 1Q0 3.5 4 1", ink, 1.2)
}

fn paint_flier(brush: Brush, skin: Str, flight: Flight, level: Int, somersault: F64) {
  along = min(flight.seconds / flight_seconds, 1.0)
  arc = 4.0 * along * (1.0 - along)
  brush.oval(0, 6, 11.0 - 4.0 * arc, 6.0 - 2.0 * arc, shade)
  brush.pen.translate(0, -flight_height * arc - storey_height * F64(level) * along)
  brush.pen.rotate(somersault * along)
  brush.pen.scale(1.0 + 0.7 * arc, 1.0 + 0.7 * arc)
  limbs = "M-5 4L-12 11L-11 19M5 4L12 11L11 19M-7 0L-17 -6M7 0L17 -6"
  brush.curve(limbs, ink, 5.6)
  brush.curve(limbs, skin, 3)
  paint_body(brush, skin)
  paint_alarm(brush)
}

fn paint_sitter(brush: Brush, skin: Str, look: Point) {
  paint_haunches(brush, skin)
  paint_body(brush, skin)
  paint_open_eyes(brush, look)
  brush.curve("M-5 0.5Q0 5 5 0.5", ink, 1.2)
}

// The arrow on the pond from a seat to where the middle of a froglet in its tower is drawn. `wave`
// is its wobble, from -1 to 1.
pub fn rise_of(perch: Perch, caiman: Caiman, camera: Camera, wave: F64) -> Point {
  camera.unturned(upright_rise_of(perch, caiman, camera, wave))
}

// The same with x and y as on the screen, for a brush that's upright.
fn upright_rise_of(perch: Perch, caiman: Caiman, camera: Camera, wave: F64) -> Point {
  // When the caiman lies up and down the screen, its towers lean apart so as not to hide each
  // other. If it only ever lies across the screen, they're side by side, and a lean would cross
  // them.
  lies_across = caiman.spin == 0.0 and not camera.is_turned()
  seat = caiman.seat(perch.seat)
  outward = camera.on_screen(seat - caiman.nearest_on_spine(seat))
  lean = if lies_across { 0.0 } else { 5.5 * outward.x.powi(3) }
  level = F64(perch.level)
  point((lean + wave * 1.5) * level, -5.0 - storey_height * level)
}

fn paint_rider(brush: Brush, skin: Str, perch: Perch, game: Game, time: F64) {
  caiman = game.caiman
  is_smug = caiman.is_asleep()
  seat = caiman.seat(perch.seat)

  // A wave runs up each tower, and grows as it goes.
  level = F64(perch.level)
  wave = (time * (if is_smug { 2.3 } else { 16.0 }) + F64(perch.seat) * 1.9 - level * 0.45).sin()
  rise = upright_rise_of(perch, caiman, brush.camera, wave)
  brush.pen.global_alpha = opacity_at(seat + brush.camera.unturned(rise), game.crowd.froglets)
  brush.pen.translate(rise.x, rise.y)
  brush.pen.rotate(wave * min(level * 0.05, 0.22))
  squash = 0.45 * (-5.0 * perch.seconds).exp() * (perch.seconds * 22.0).cos()
  brush.pen.scale(1.08 + squash, 1.08 - squash)
  paint_haunches(brush, skin)
  paint_body(brush, skin)
  if is_smug { paint_smirk(brush, skin) } else { paint_alarm(brush) }
}

// A tower fades where it stands before a loose froglet, who'd otherwise look like part of it.
fn opacity_at(place: Point, froglets: [Froglet]) -> F64 {
  var gap = F64.infinity()
  for froglet in froglets {
    if froglet.is_floating() or froglet.is_on_pad() {
      gap = min(gap, distance(froglet.place, place))
    }
  }

  ((gap - 28.0) / 20.0).clamp(0.2, 1)
}

fn paint_haunches(brush: Brush, skin: Str) {
  for x in [-9.0, 9.0] { brush.oval(x, 4, 4.6, 4.2, skin, edge: 1.3) }
}

fn paint_body(brush: Brush, skin: Str) {
  body =
    "M-9.5 -3C-12 -12 -2 -13 -1 -7H1C2 -13 12 -12 9.5 -3C13 5 7 8.5 0 8.5C-7 8.5 -13 5 -9.5 -3Z"
  brush.shape(body, skin, edge: 1.4)
  brush.oval(0, 5.2, 5.5, 2.4, "rgb(255 255 255 / 0.5)")
}

fn paint_open_eyes(brush: Brush, look: Point) {
  for x in [-5.4, 5.4] {
    brush.oval(x, -6, 3.1, 3.1, "white")
    brush.oval(x + look.x * 1.2, -6.0 + look.y * 1.2, 1.8, 1.8, ink)
  }
}

fn paint_alarm(brush: Brush) {
  paint_open_eyes(brush, origin)
  brush.oval(0, 2, 2.6, 3, "#8c2340")
}

fn paint_smirk(brush: Brush, skin: Str) {
  paint_open_eyes(brush, point(0.8, 0.6))
  brush.shape("M-8.9 -6A3.5 3.5 0 0 1 -1.9 -6ZM1.9 -6A3.5 3.5 0 0 1 8.9 -6Z", skin)
  brush.curve("M-8.6 -6H-2.2M2.2 -6H8.6M-5 0.8Q1 4 6 -0.8", ink, 1.2)
}
