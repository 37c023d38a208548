import random

// Plays the lesson in steps of `shortest` seconds, plus a random share of `spread`.
fn expect_whole_lesson(shortest: F64, spread: F64, seed: Int) {
  var game = Game(:soap_dish)
  var lesson = Lesson {}
  var rng = random.new(seed)
  var tossed_aboard = 0
  var sitting = 0
  while not lesson.is_over() {
    if sitting == 0 and lesson.caption().starts_with("Lily pads") {
      tossed_aboard = game.crowd.count_aboard()
      sitting = game.crowd.count_sitting(0)
    }

    seconds = shortest + spread * rng.float()
    game.step(lesson.steer(game, seconds), seconds)
    expect game.stamps.is_empty() or lesson.caption().contains("stamp it")
    expect game.caiman.is_asleep() and not game.lizard.is_dunked()
  }

  expect tossed_aboard >= 12 and sitting >= 2
  expect game.crowd.count_aboard() >= tossed_aboard + sitting and game.crowd.count_sitting(0) == 0
  expect game.lizard.gait is :ashore
}

test "at any frame rate, the lesson tosses a dozen aboard, loads a pad, and stamps it" {
  set_time_limit(2m)
  expect_whole_lesson(1.0 / F64(each(50, 60, 72, 75, 90, 100, 120, 144, 165, 240, 360)), 0, 0)
}

test "with uneven frames, the lesson tosses a dozen aboard, loads a pad, and stamps it" {
  set_time_limit(2m)
  expect_whole_lesson(0.004, 0.016, each(0..40))
}
