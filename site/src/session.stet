// The game that's being played, and the hands that are playing it.
import storage
import ./happenings { happenings_between }
import ./input { Input }
import ./lesson { Lesson }
import ./picture/lizard_art { Tail }
import ./picture/scene { Scene }
import ./picture/spray { Spray }
import ./rules/game { Game, longest_step }
import ./rules/levels { Level }
import ./rules/lizard { Controls, asks_for_dash }
import ./rules/pilot { lesson_route }
import ./rules/plane { Point }
import ./rules/records { Records }
import ./setup { Setup }
import ./sound

live saved = storage.slot("records", Records {})
pub live records = @saved.value

pub var game = Game(@records.first_unwon())
pub var is_choosing_pond = false
pub var since_win = 0.0
var tail = Tail(@game.lizard)
var spray = Spray()
var input = Input()

// Whether a press is held that would start a dash, if it weren't left over from the lesson.
pub live holds_stale_press = asks_for_dash(@input.controls(), @game.crowd.pond)
  and not @input.controls_for(@game.lizard).is_sprinting

// While the lesson plays, the player's own game waits.
pub var lesson: Lesson? = if @records.best_tenths.is_empty() { Lesson {} } else { none }
var waiting_game = Game(:soap_dish)
pub live own_level = if @lesson is none { @game.level } else { @waiting_game.level }

pub fn start(level: Level) {
  @is_choosing_pond = false
  @lesson = none
  show(Game.from_opening(level, Setup.opening_of(level)))
  Window.focus("pond")
}

// The game stands still behind the menu.
pub fn set_choosing_pond(is_choosing: Bool) {
  @is_choosing_pond = is_choosing
  @input.let_go()
  if not is_choosing { Window.focus("pond") }
}

pub fn begin_lesson() {
  if @lesson is none { @waiting_game = @game }
  @lesson = Lesson {}
  @input = Input()
  show(Game(:soap_dish))
}

pub fn end_lesson() {
  if @lesson is none { return }
  @lesson = none
  show(@waiting_game)
  Window.focus("pond")
}

fn show(take next: Game) {
  @tail = Tail(next.lizard)
  @input.let_go()
  @spray = Spray()
  @since_win = 0
  @game = next
}

pub fn advance(seconds: F64) {
  if @is_choosing_pond { return }
  before = @game
  steps = (seconds / longest_step).ceil()
  for _ in 0..steps.to_int_clamped() { step(seconds / steps) }
  @spray.step(seconds)
  for happening in happenings_between(before, @game) {
    @spray.add(happening)
    sound.play(happening)
  }

  if @game.is_won() and not before.is_won() { celebrate(@game.level, @game.tenths()) }
  if @lesson is some(lesson) and lesson.is_over() { begin_lesson() }
}

fn celebrate(level: Level, tenths: Size) {
  @saved.change(it => it.add(level, tenths))
  sound.play_fanfare()
}

fn step(seconds: F64) {
  controls = steer(seconds)
  @game.step(controls, seconds)
  @tail.follow(@game.lizard)
  if @game.is_won() { @since_win += seconds }
}

fn steer(seconds: F64) -> Controls {
  if edit @lesson is some(lesson) { return lesson.steer(@game, seconds) }

  // Once the prank is done, the lizard makes its own getaway.
  if @game.is_won() {
    return Controls { is_sprinting: @game.lizard.gait is :sprinting }
  }

  @input.controls_for(@game.lizard)
}

pub fn scene(time: F64) -> Scene {
  // The lesson's route stays on the first pond for about one dash, so that it can be copied.
  shows_route =
    @game.level == :soap_dish and @game.seconds < 12.0 and @game.crowd.count_aboard() == 0
  Scene {
    game: @game,
    tail: @tail,
    spray: @spray,
    route: if shows_route { lesson_route } else { [] },
    pointer: @lesson.map(playing => playing.pilot.pointer()),
    since_win: @since_win,
    time,
  }
}

// A press on the pond or a game key ends the lesson, and so isn't fresh.
pub fn press(pointer: Int, target: Point) {
  is_fresh = @lesson is none
  end_lesson()
  @input.press(pointer, target, is_fresh: is_fresh)
}

pub fn hold_key(code: Str, is_repeat: Bool) {
  is_fresh = @lesson is none and not is_repeat
  end_lesson()
  @input.hold_key(code, is_fresh: is_fresh)
}

pub fn move(pointer: Int, target: Point) { @input.move(pointer, target) }
pub fn lift(pointer: Int) { @input.lift(pointer) }
pub fn release_key(code: Str) { @input.release_key(code) }
pub fn let_go() { @input.let_go() }
