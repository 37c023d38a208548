// The canvas, and the loop that runs the game on it.
import browser
import ./events
import ./picture/backdrop { Backdrop, Setting, refresh }
import ./picture/finale { settled_camera }
import ./picture/scene { paint_scene }
import ./play
import ./rules/plane { Point, point }
import ./session

pub view Stage() {
  <canvas
    id="pond"
    role="img"
    aria-label="The pond"
    tabindex="-1"
    on.mount={await animate(element)}
    on.pointerdown={events.pointer_down(event)}
    on.pointermove={events.pointer_move(event)}
    on.pointerup={events.pointer_up(event)}
    on.pointercancel={events.pointer_up(event)}
    on.contextmenu={event.prevent_default()}
  ></canvas>
}

fn animate(canvas: HTMLCanvasElement) {
  var backdrop = Backdrop(canvas, setting_for(canvas))
  var last_frame = await Window.next_frame()
  loop {
    now = await Window.next_frame()

    // A hidden tab gets no frames, so a long gap counts as a short one.
    session.advance(min(now - last_frame, 100.0) / 1000.0)
    last_frame = now
    refresh(edit backdrop, setting_for(canvas))
    paint_scene(canvas, backdrop, play.scene(session.lesson_pointer, now / 1000.0))
  }
}

// The backdrop has to reach as far as the camera is going to see. More than two dots to a pixel
// would cost frames, and nobody would see them.
fn setting_for(canvas: HTMLCanvasElement) -> Setting {
  Setting {
    level: play.game.level,
    camera: settled_camera(size_of(canvas), play.game).overview(),
    density: min(window.device_pixel_ratio, 2.0),
  }
}

fn size_of(canvas: HTMLCanvasElement) -> Point {
  point(F64(max(canvas.client_width, 1)), F64(max(canvas.client_height, 1)))
}
