// The demonstration that greets a newcomer. It's a real game, played by the pilot.
import ./rules/game { Game }
import ./rules/lizard { Controls }
import ./rules/pilot { Pilot, lesson_route, stamping_route }

const seconds_before_dash = 1.2
const seconds_before_pads = 13.2
const seconds_before_second_dash = 15.0
const seconds_in_all = 20.0

pub data Lesson { pilot: Pilot = Pilot { route: lesson_route }, seconds: F64 = 0.0 }

pub fn Lesson.steer(edit self, game: Game, seconds: F64) -> Controls {
  @seconds += seconds
  is_between_dashes = seconds_before_pads <= @seconds < seconds_before_second_dash
  if is_between_dashes { @pilot = Pilot { route: stamping_route } }
  if @seconds < seconds_before_dash or is_between_dashes { return Controls {} }
  @pilot.steer(game.lizard)
}

pub fn Lesson.is_over(self) -> Bool { @seconds >= seconds_in_all }

pub fn Lesson.caption(self) -> Text {
  if @seconds < 3.0 {
    return "Press and hold to sprint. The lizard follows your pointer."
  }

  if @seconds < 6.4 { return "Run a wide loop, and your ripples gather the crowd." }
  if @seconds < 10.2 {
    return "Charge at the caiman, and hairpin round them. They keep going!"
  }

  if @seconds < seconds_before_pads {
    return "Reach the bank before your breath runs out, and never splash in the red circle."
  }

  if @seconds < 15.8 { return "Lily pads catch the misses, and keep them safe." }
  "Sprint over a pad to stamp it, and they all fly aboard!"
}
