// What the page says about a game.
import ./rules/game { Game }
import ./rules/levels { Face }
import ./rules/lizard { low_breath }
import ./rules/pond { slot_count }

pub fn advice_for(game: Game, holds_stale_press: Bool) -> Text {
  aboard = game.crowd.count_aboard()
  loose = game.crowd.froglets.size - aboard
  sitting = List.filled_by(game.crowd.pond.pads.size, pad => game.crowd.count_sitting(pad))
  if game.is_won() { return "Everyone’s aboard!" }
  if holds_stale_press { return "Let go, then press again to dash." }
  if not game.caiman.is_asleep() { return "Too near the snout! Everyone floats off." }

  match game.lizard.gait {
    :paddling(_) if game.lizard.breath == 0.0 => "Out of breath! No harm done: paddle to shore."
    :paddling(_) => "Slow down and you sink! No harm done: paddle to shore."
    :sprinting if game.lizard.breath < low_breath => "Nearly out of breath. Make for the bank!"
    :ashore if not game.lizard.can_set_off => "Back on the bank. Let go, then press again to dash."
    _ if sitting.has(slot_count) => "A lily pad is full! Sprint over it to stamp them aboard."
    _ if sitting.sum() == loose =>
      "Nobody’s left in the water. Sprint over a loaded pad to stamp it!"
    :ashore if aboard == 0 =>
      "Press and hold on the water to sprint, or hold Space and steer with ← →."
    _ if aboard == 0 =>
      "Loop wide to gather them. Then charge at the caiman and hairpin round them."
    _ if loose <= 5 => "Just {loose.with_noun("froglet", "froglets")} to go. Mind the snout!"
    else => "Froglets inside a hairpin fly the way you were running."
  }
}

pub table remark_for(face: Face) -> Str {
  :deadpan    => "“…Really?”"
  :astonished => "“I only shut my eyes for a minute!”"
  :cross      => "“I know where you bask, lizard.”"
  :sly        => "“I was awake the whole time.”"
  :smitten    => "“Nobody move. I’m keeping them.”"
}

// Such as 1:05.3.
pub fn clock_text(tenths: Int) -> Text {
  "{tenths / 600}:{(tenths / 10 % 60).zero_pad(2)}.{tenths % 10}"
}

expect clock_text(0) == "0:00.0" and clock_text(599) == "0:59.9" and clock_text(653) == "1:05.3"
