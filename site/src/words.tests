import ./helpers/games { after_footfall, after_footfall_at, loaded_game, loaded_opening }
import ./rules/froglet { Froglet }
import ./rules/game { with_lizard }
import ./rules/lizard { Controls, Gait, Lizard }
import ./rules/plane { origin, point }

fn says_to_stamp(game: Game) -> Bool { advice_for(game, false).contains("stamp") }

test "the advice is to stamp when a pad is full, or when all who aren't aboard are on pads" {
  (sitting, swimming, is_time) = each(
    ([6, 0], 1, true),
    ([1, 6], 1, true),
    ([5, 5], 1, false),
    ([2, 1], 0, true),
    ([0, 0], 1, false),
  )
  var opening = loaded_opening(:soap_dish, [each(0, 3); 6], sitting: sitting)
  opening.froglets.grow_by(swimming, Froglet { place: point(-200, 0) })
  var game = Game.from_opening(:soap_dish, opening)
  game.step(Controls {}, 0)
  expect says_to_stamp(game) == is_time
  expect says_to_stamp(after_footfall_at(game, point(-400, 0))) == is_time
}

test "once the sitters are flung, the advice no longer says to stamp" {
  game = loaded_game(:soap_dish, [3; 6], sitting: [6])
  expect not says_to_stamp(after_footfall_at(game, game.crowd.pond.pads[0]))
}

test "the warnings, and the advice to let go, come before the advice to stamp" {
  game = loaded_game(:soap_dish, [3; 6], sitting: [6])
  expect advice_for(game, true).starts_with("Let go")
  expect advice_for(after_footfall(game, 196, 0), false).starts_with("Too near the snout!")
  (gait, breath, start) = each(
    (Gait.paddling(origin), 0.0, "Out of breath!"),
    (Gait.paddling(origin), 0.5, "Slow down and you sink!"),
    (Gait.sprinting, 0.1, "Nearly out of breath."),
    (Gait.ashore, 1.0, "Back on the bank. Let go"),
  )
  lizard = Lizard { ..game.lizard, gait, breath, can_set_off: false }
  expect advice_for(with_lizard(game, lizard), false).starts_with(start)
}
