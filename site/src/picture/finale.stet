// When the last froglet lands, the camera leans in and the caiman finds out.
import browser
import ../rules/caiman { Caiman }
import ../rules/game { Game }
import ../rules/levels { Face }
import ../rules/plane { Point }
import ./brush { Brush, ink }
import ./caiman_art { eye_yellow, light_hide }
import ./camera { Camera }
import ./froglet_art { rise_of }

const zoom_seconds = 1.4
const closest_zoom = 1.75

// Where the camera is heading. After a win, that's a close-up of his head and every tower.
pub fn settled_camera(size: Point, game: Game) -> Camera {
  usual = Camera { size }
  if not game.is_won() { return usual }

  // Each eye has room for a bead of sweat.
  var sights: List<(Point, F64)> = [(game.caiman.snout(), 30.0)]
  for eye in eyes_of(game.caiman) { sights.push((eye, 44.0)) }
  for froglet in game.crowd.froglets {
    :aboard(perch) = froglet.doing else continue
    for wave in [-1.0, 1.0] {
      sights.push((froglet.place + rise_of(perch, game.caiman, usual, wave), 22.0))
    }
  }

  Camera.framing(size, sights, closest_zoom)
}

// `seconds` is the time since the win, here and below.
pub fn finale_camera(size: Point, game: Game, seconds: F64) -> Camera {
  along = min(seconds / zoom_seconds, 1.0)
  eased = along * along * (3.0 - 2.0 * along)
  settled = settled_camera(size, game)
  Camera { size, focus: settled.focus * eased, zoom: 1.0 + (settled.zoom - 1.0) * eased }
}

fn eyes_of(caiman: Caiman) -> [Point; 2] { [caiman.spot(116, -20), caiman.spot(116, 20)] }

pub fn paint_face(brush: Brush, caiman: Caiman, face: Face, seconds: F64) {
  open_for = seconds - zoom_seconds
  if open_for < 0.0 { return }
  size = 1.0 + 0.5 * (-5.0 * open_for).exp() * (open_for * 18.0).sin()
  at_froglets = brush.camera.on_screen(caiman.center - caiman.snout())
  eyes = eyes_of(caiman)
  for index, place in eyes.sorted_by(eye => brush.camera.to_screen(eye).y.to_int_clamped()) {
    brush.upright_at(place, () => {
      brush.pen.scale(size, size)
      brush.oval(0, 0, 22, 22, light_hide, edge: 2.2)
      paint_eye(brush, face, at_froglets, open_for, is_nearer: index == 1)
    })
  }
}

fn paint_eye(brush: Brush, face: Face, look: Point, seconds: F64, is_nearer: Bool) {
  if face == :sly and is_nearer and seconds.floor_mod(2.4) > 0.6 {
    brush.curve("M-14 5Q0 -11 14 5", ink, 3.6)
    return
  }

  brush.oval(
    0,
    0,
    17,
    17,
    if face is :astonished | :smitten { "#fffaf0" } else { eye_yellow },
    edge: 1.6,
  )
  match face {
    :deadpan => {
      brush.oval(look.x * 9.0, 3, 4.4, 9, ink)
      brush.shape("M-17 0A17 17 0 0 1 17 0Z", light_hide, edge: 2.2)
    }
    :astonished => {
      brush.oval(look.x * 7.0 + (seconds * 40.0).sin() * 0.8, look.y * 7.0 - 3.0, 2.8, 2.8, ink)
      if not is_nearer {
        brush.shape("M30 -30Q41 -12 30 -11Q19 -12 30 -30", "#aee2ff", edge: 1.4)
      }
    }
    :cross => {
      brush.oval(0, 3, 3, 12, ink)
      brush.pen.rotate(-0.45 * look.x.sign() + 0.06 * (seconds * 30.0).sin())
      brush.shape("M-17 -2A17 17 0 0 1 17 -2Z", "#c9573f", edge: 1.6)
      brush.curve("M-21 -2H21", ink, 5)
    }
    :sly => {
      brush.oval(0, 0, 7, 12, ink)
      brush.oval(3, -5, 3, 3, "white")
    }
    :smitten => {
      beat = 1.0 + 0.14 * (seconds * 7.0).sin()
      brush.pen.scale(beat, beat)
      brush.shape("M0 12C-22 -3 -8 -17 0 -6C8 -17 22 -3 0 12", "#f0386b")
    }
  }
}
