// The canvas, and the loop that runs the game on it.
import browser
import ./picture/scene { Backdrop, paint_scene }
import ./rules/plane { Point, point }
import ./session

pub view Stage() {
  <canvas role="img" aria-label="The pond" on.mount={await animate(element)}></canvas>
}

fn animate(canvas: HTMLCanvasElement) {
  var backdrop = Backdrop(session.game.level, size_of(canvas), density())
  loop {
    now = await Window.next_frame()
    if not backdrop.suits(session.game.level, size_of(canvas), density()) {
      backdrop = Backdrop(session.game.level, size_of(canvas), density())
    }

    paint_scene(canvas, backdrop, session.game, now / 1000.0)
  }
}

fn size_of(canvas: HTMLCanvasElement) -> Point {
  point(F64(max(canvas.client_width, 1)), F64(max(canvas.client_height, 1)))
}

// More than two dots to a pixel would cost frames, and nobody would see them.
fn density() -> F64 { min(window.device_pixel_ratio, 2.0) }
