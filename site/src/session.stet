// Whose turn it is: the player's, the lesson's, or nobody's while the menu is open.
import ./input { Input }
import ./lesson { Lesson }
import ./play
import ./rules/game { Game }
import ./rules/levels { Level }
import ./rules/lizard { Controls, asks_for_dash }
import ./rules/plane { Point }
import ./setup { Setup }

pub var is_choosing_pond = false
var input = Input()

// Whether a press is held that would start a dash, if it weren't left over from the lesson.
pub live holds_stale_press = asks_for_dash(@input.controls(), play.game.crowd.pond)
  and not @input.controls_for(play.game.lizard).is_sprinting

// While the lesson plays, the player's own game waits.
pub var lesson: Lesson? = if play.records.best_tenths.is_empty() { Lesson {} } else { none }
var waiting_game = Game(:soap_dish)
pub live own_level = if @lesson is none { play.game.level } else { @waiting_game.level }

// The lesson shows where it's pointing.
pub live lesson_pointer = @lesson.map(playing => playing.pilot.pointer())

pub fn start(level: Level) {
  @is_choosing_pond = false
  @lesson = none
  show(Game.from_opening(level, Setup.opening_of(level)))
  Window.focus("pond")
}

// The game stands still behind the menu.
pub fn set_choosing_pond(is_choosing: Bool) {
  @is_choosing_pond = is_choosing
  @input.let_go()
  if not is_choosing { Window.focus("pond") }
}

pub fn begin_lesson() {
  if @lesson is none { @waiting_game = play.game }
  @lesson = Lesson {}
  @input = Input()
  show(Game(:soap_dish))
}

pub fn end_lesson() {
  if @lesson is none { return }
  @lesson = none
  show(@waiting_game)
  Window.focus("pond")
}

fn show(take next: Game) {
  @input.let_go()
  play.show(next)
}

pub fn advance(seconds: F64) {
  if @is_choosing_pond { return }
  play.advance(seconds, steer)
  if @lesson is some(lesson) and lesson.is_over() { begin_lesson() }
}

fn steer(seconds: F64) -> Controls {
  if edit @lesson is some(lesson) { return lesson.steer(play.game, seconds) }

  // Once the prank is done, the lizard makes its own getaway.
  if play.game.is_won() {
    return Controls { is_sprinting: play.game.lizard.gait is :sprinting }
  }

  @input.controls_for(play.game.lizard)
}

// A press on the pond or a game key ends the lesson, and so isn't fresh.
pub fn press(pointer: Int, target: Point) {
  is_fresh = @lesson is none
  end_lesson()
  @input.press(pointer, target, is_fresh: is_fresh)
}

pub fn hold_key(code: Str, is_repeat: Bool) {
  is_fresh = @lesson is none and not is_repeat
  end_lesson()
  @input.hold_key(code, is_fresh: is_fresh)
}

pub fn move(pointer: Int, target: Point) { @input.move(pointer, target) }
pub fn lift(pointer: Int) { @input.lift(pointer) }
pub fn release_key(code: Str) { @input.release_key(code) }
pub fn let_go() { @input.let_go() }
