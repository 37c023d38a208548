// The game that's being played, and the hands that are playing it.
import ./input { Input }
import ./picture/camera { Camera }
import ./picture/lizard_art { Tail }
import ./rules/game { Game, longest_step }
import ./rules/levels { Level }
import ./rules/plane { Point, point }

pub var game = Game(:soap_dish)
pub var tail = Tail(@game.lizard)
var input = Input()

pub fn start(level: Level) {
  @game = Game(level)
  @tail = Tail(@game.lizard)
  @input = Input()
  Window.focus("pond")
}

pub fn advance(seconds: F64) {
  steps = (seconds / longest_step).ceil()
  for _ in 0..steps.to_int_clamped() {
    @game.step(@input.controls(), seconds / steps)
    @tail.follow(@game.lizard)
  }
}

fn place_of(event: PointerEvent) -> Point {
  Camera { size: point(event.width, event.height) }.to_pond(point(event.x, event.y))
}

pub fn press(event: PointerEvent) {
  if event.button == 0 { @input.press(event.id, place_of(event)) }
}

pub fn move(event: PointerEvent) { @input.move(event.id, place_of(event)) }
pub fn lift(event: PointerEvent) { @input.lift(event.id) }

pub fn hold_key(event: KeyEvent) {
  if event.ctrl or event.meta or event.alt { return }
  if @input.hold_key(event.code) { event.prevent_default() }
}

pub fn release_key(event: KeyEvent) { @input.release_key(event.code) }

// A key or a button that's let go in another window is never reported.
task let_go_on_leaving {
  loop {
    await Window.wait_for(["blur"])
    @input = Input()
  }
}
