// Puts one frame together.
import browser
import ../rules/game { Game }
import ../rules/plane { Point }
import ./backdrop { Backdrop }
import ./brush { Brush }
import ./caiman_art { paint_caiman, paint_eyes, paint_snores }
import ./camera { Camera }
import ./finale { finale_camera, paint_face }
import ./froglet_art { paint_froglets }
import ./guide { paint_breath, paint_pointer, paint_route }
import ./lizard_art { Kick, Tail, kicks_in, paint_kick, paint_lizard }
import ./pad_art { paint_pads }
import ./spray { Spray }
import ./water { on_water, paint_earshot, paint_rings }

// All that a frame shows. `route` may be empty, and the times are in seconds.
pub data Scene {
  game: Game,
  tail: Tail,
  spray: Spray,
  route: List<Point>,
  pointer: Point?,
  since_win: F64,
  time: F64,
}

pub fn paint_scene(canvas: HTMLCanvasElement, backdrop: Backdrop, scene: Scene) {
  game = scene.game
  if (canvas.width, canvas.height) != (backdrop.courtyard.width, backdrop.courtyard.height) {
    canvas.width = backdrop.courtyard.width
    canvas.height = backdrop.courtyard.height
  }

  brush = Brush(canvas, finale_camera(backdrop.setting.camera.size, game, scene.since_win))
  lay_down(brush, backdrop.courtyard, backdrop.setting.camera)
  on_water(brush, game.crowd.pond, () => {
    if not game.is_won() { paint_earshot(brush, game.caiman, game.lizard.place) }
    paint_route(brush, scene.route, scene.time)
    paint_rings(brush, game.rings, backdrop.lit_tiles)
  })

  kicks = kicks_in(game)
  paint_animals(brush, game, scene.tail, kicks, scene.time)
  paint_face(brush, game.caiman, game.level.face, scene.since_win)
  scene.spray.paint(brush)

  // Nothing may hide a slapping foot, as the sinking's own spray or the next kick would.
  for kick in reverse kicks { paint_kick(brush, game.lizard, kick) }
  paint_breath(brush, game.lizard)
  if scene.pointer is some(place) { paint_pointer(brush, place) }
}

fn paint_animals(brush: Brush, game: Game, tail: Tail, kicks: [Kick], time: F64) {
  // A lizard that has sunk swims under the pads and the caiman, and one that's running goes over.
  is_dunked = game.lizard.is_dunked()
  if is_dunked { paint_lizard(brush, game.lizard, tail, kicks, time) }
  paint_pads(brush, game, time)
  paint_caiman(brush, game.caiman, time)
  if game.caiman.is_asleep() { paint_eyes(brush, game.caiman, game.lizard.place) }
  paint_froglets(brush, game, time, froglet => not froglet.is_flying())

  // An open eye mustn't be hidden behind a tower.
  if not game.caiman.is_asleep() { paint_eyes(brush, game.caiman, game.lizard.place) }
  if not is_dunked { paint_lizard(brush, game.lizard, tail, kicks, time) }
  if game.caiman.is_asleep() and not game.is_won() { paint_snores(brush, game.caiman, time) }
  paint_froglets(brush, game, time, froglet => froglet.is_flying())
}

// Draws a picture that was painted through `camera`.
fn lay_down(brush: Brush, picture: HTMLCanvasElement, camera: Camera) {
  size = camera.size / camera.scale()
  brush.upright_at(camera.focus, () => {
    brush.pen.draw_image(picture, -size.x / 2.0, -size.y / 2.0, size.x, size.y)
  })
}
