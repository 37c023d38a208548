// The canvas, and the loop that runs the game on it.
import browser
import ./events
import ./picture/camera { Camera }
import ./picture/finale { settled_camera }
import ./picture/scene { Backdrop, Sheets, paint_scene }
import ./play
import ./rules/plane { Point, point }
import ./session

// When the browser's graphics restart, a canvas comes back blank.
var is_backdrop_wiped = false

pub view Stage() {
  <canvas
    id="pond"
    role="img"
    aria-label="The pond"
    tabindex="-1"
    on.mount={await animate(element)}
    on.pointerdown={events.pointer_down(event)}
    on.pointermove={events.pointer_move(event)}
    on.pointerup={events.pointer_up(event)}
    on.pointercancel={events.pointer_up(event)}
    on.contextmenu={event.prevent_default()}
  ></canvas>
}

fn animate(canvas: HTMLCanvasElement) {
  sheets = Sheets()
  for surface in [canvas, sheets.courtyard, sheets.lit] {
    surface.on_contextrestored(_ => @is_backdrop_wiped = true)
  }

  var backdrop = Backdrop(sheets, play.game.level, overview_of(canvas), density())
  var last_frame = await Window.next_frame()
  loop {
    now = await Window.next_frame()

    // A hidden tab gets no frames, so a long gap counts as a short one.
    session.advance(min(now - last_frame, 100.0) / 1000.0)
    last_frame = now
    overview = overview_of(canvas)
    if @is_backdrop_wiped or not backdrop.suits(play.game.level, overview, density()) {
      @is_backdrop_wiped = false
      backdrop = Backdrop(sheets, play.game.level, overview, density())
    }

    paint_scene(canvas, backdrop, play.scene(session.lesson_pointer, now / 1000.0))
  }
}

// The backdrop has to reach as far as the camera is going to see.
fn overview_of(canvas: HTMLCanvasElement) -> Camera {
  settled_camera(size_of(canvas), play.game).overview()
}

fn size_of(canvas: HTMLCanvasElement) -> Point {
  point(F64(max(canvas.client_width, 1)), F64(max(canvas.client_height, 1)))
}

// More than two dots to a pixel would cost frames, and nobody would see them.
fn density() -> F64 { min(window.device_pixel_ratio, 2.0) }
