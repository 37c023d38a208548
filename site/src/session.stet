// The game that's being played, and the hands that are playing it.
import storage
import ./happenings { happenings_between }
import ./input { Input, is_game_key }
import ./lesson { Lesson }
import ./picture/camera { Camera }
import ./picture/lizard_art { Tail }
import ./picture/scene { Scene }
import ./picture/spray { Spray }
import ./rules/game { Game, longest_step }
import ./rules/levels { Level }
import ./rules/lizard { Controls, asks_for_dash }
import ./rules/pilot { lesson_route }
import ./rules/plane { Point, point }
import ./rules/records { Records }
import ./setup { Setup }
import ./sound
import ./space_bar

live saved = storage.slot("records", Records {})
pub live records = @saved.value

pub var game = Game(@records.first_unwon())
pub var is_choosing_pond = false
pub var since_win = 0.0
var tail = Tail(@game.lizard)
var spray = Spray()
var input = Input()

// Whether a press is held that would start a dash, if it weren't left over from the lesson.
pub live holds_stale_press = asks_for_dash(@input.controls(), @game.crowd.pond)
  and not @input.controls_for(@game.lizard).is_sprinting

// While the lesson plays, the player's own game waits.
pub var lesson: Lesson? = if @records.best_tenths.is_empty() { Lesson {} } else { none }
var waiting_game = Game(:soap_dish)
pub live own_level = if @lesson is none { @game.level } else { @waiting_game.level }

pub fn start(level: Level) {
  @is_choosing_pond = false
  @lesson = none
  show(Game.from_opening(level, Setup.opening_of(level)))
  Window.focus("pond")
}

// The game stands still behind the menu.
pub fn set_choosing_pond(is_choosing: Bool) {
  @is_choosing_pond = is_choosing
  @input.let_go()
  if not is_choosing { Window.focus("pond") }
}

pub fn begin_lesson() {
  if @lesson is none { @waiting_game = @game }
  @lesson = Lesson {}
  @input = Input()
  show(Game(:soap_dish))
}

pub fn end_lesson() {
  if @lesson is none { return }
  @lesson = none
  show(@waiting_game)
  Window.focus("pond")
}

fn show(take next: Game) {
  @tail = Tail(next.lizard)
  @input.let_go()
  @spray = Spray()
  @since_win = 0
  @game = next
}

pub fn advance(seconds: F64) {
  if @is_choosing_pond { return }
  before = @game
  steps = (seconds / longest_step).ceil()
  for _ in 0..steps.to_int_clamped() { step(seconds / steps) }
  @spray.step(seconds)
  for happening in happenings_between(before, @game) {
    @spray.add(happening)
    sound.play(happening)
  }

  if @game.is_won() and not before.is_won() { celebrate(@game.level, @game.tenths()) }
  if @lesson is some(lesson) and lesson.is_over() { begin_lesson() }
}

fn celebrate(level: Level, tenths: Size) {
  @saved.change(it => it.add(level, tenths))
  sound.play_fanfare()
}

fn step(seconds: F64) {
  controls = steer(seconds)
  @game.step(controls, seconds)
  @tail.follow(@game.lizard)
  if @game.is_won() { @since_win += seconds }
}

fn steer(seconds: F64) -> Controls {
  if edit @lesson is some(lesson) { return lesson.steer(@game, seconds) }

  // Once the prank is done, the lizard makes its own getaway.
  if @game.is_won() {
    return Controls { is_sprinting: @game.lizard.gait is :sprinting }
  }

  @input.controls_for(@game.lizard)
}

pub fn scene(time: F64) -> Scene {
  // The lesson's route stays on the first pond for about one dash, so that it can be copied.
  shows_route =
    @game.level == :soap_dish and @game.seconds < 12.0 and @game.crowd.count_aboard() == 0
  Scene {
    game: @game,
    tail: @tail,
    spray: @spray,
    route: if shows_route { lesson_route } else { [] },
    pointer: @lesson.map(playing => playing.pilot.pointer()),
    since_win: @since_win,
    time,
  }
}

fn place_of(event: PointerEvent) -> Point {
  Camera { size: point(event.width, event.height) }.to_pond(point(event.x, event.y))
}

pub fn press(event: PointerEvent) {
  if event.button != 0 { return }
  if not event.touch { sound.allow() }
  is_fresh = @lesson is none
  end_lesson()
  @input.press(event.id, place_of(event), is_fresh: is_fresh)
}

pub fn move(event: PointerEvent) { @input.move(event.id, place_of(event)) }
pub fn lift(event: PointerEvent) { @input.lift(event.id) }

pub fn hold_key(event: KeyEvent) {
  if event.ctrl or event.meta or event.alt or not is_game_key(event.code) { return }
  if event.code == "Space" and space_bar.is_on_button { return }

  // After a win, the game takes no new press.
  if @game.is_won() and not event.repeat { return }
  event.prevent_default()
  sound.allow()
  is_fresh = @lesson is none and not event.repeat
  end_lesson()
  @input.hold_key(event.code, is_fresh: is_fresh)
}

pub fn release_key(event: KeyEvent) { @input.release_key(event.code) }

// A key or a button that's let go in another window is never reported.
task let_go_on_leaving {
  loop {
    await Window.wait_for(["blur"])
    @input.let_go()
  }
}
