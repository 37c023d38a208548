// The game that's on show, as it runs from frame to frame. session.stet says whose game that is.
import storage
import ./happenings { happenings_between }
import ./picture/lizard_art { Tail }
import ./picture/scene { Scene }
import ./picture/spray { Spray }
import ./rules/game { Game, longest_step }
import ./rules/levels { Level }
import ./rules/lizard { Controls }
import ./rules/pilot { lesson_route }
import ./rules/plane { Point }
import ./rules/records { Records }
import ./sound

live saved = storage.slot("records", Records {})
pub live records = @saved.value

pub var game = Game(@records.first_unwon())
pub var since_win = 0.0
var tail = Tail(@game.lizard)
var spray = Spray()

pub fn show(take next: Game) {
  @tail = Tail(next.lizard)
  @spray = Spray()
  @since_win = 0
  @game = next
}

// `steer` is given the length of each step, and answers with its controls.
pub fn advance(seconds: F64, steer: fn(F64) -> Controls) {
  before = @game
  steps = (seconds / longest_step).ceil()
  for _ in 0..steps.to_int_clamped() { step(steer(seconds / steps), seconds / steps) }
  @spray.step(seconds)
  for happening in happenings_between(before, @game) {
    @spray.add(happening)
    sound.play(happening)
  }

  if @game.is_won() and not before.is_won() { celebrate(@game.level, @game.tenths()) }
}

fn step(controls: Controls, seconds: F64) {
  @game.step(controls, seconds)
  @tail.follow(@game.lizard)
  if @game.is_won() { @since_win += seconds }
}

fn celebrate(level: Level, tenths: Size) {
  @saved.change(it => it.add(level, tenths))
  sound.play_fanfare()
}

pub fn scene(pointer: Point?, time: F64) -> Scene {
  // The lesson's route stays on the first pond for about one dash, so that it can be copied.
  shows_route =
    @game.level == :soap_dish and @game.seconds < 12.0 and @game.crowd.count_aboard() == 0
  Scene {
    game: @game,
    tail: @tail,
    spray: @spray,
    route: if shows_route { lesson_route } else { [] },
    pointer,
    since_win: @since_win,
    time,
  }
}
