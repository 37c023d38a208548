// Checks that no froglet is ever stuck, by having the scripted player win.
import math { tau }
import ../helpers/games { game_with }
import ../helpers/scripted_player { take_turn }
import ./game { Game }
import ./levels { Level }
import ./plane { direction, origin }

fn can_be_won(take game: Game) -> Bool {
  for turn in 0..60 {
    take_turn(edit game, turn)
    if game.is_won() { return true }
  }

  false
}

test "every pond can be won" {
  set_time_limit(2m)
  expect can_be_won(Game(each(Level.all)))
}

test "a last froglet can be got aboard from anywhere along the bank" {
  set_time_limit(2m)
  level = each(Level.all)
  by_bank = level.pond().keep_in(origin, direction(tau * F64(each(0..24)) / 24.0) * 2000.0)
  expect can_be_won(game_with(level, [by_bank]))
}

test "a last froglet can be got aboard from the caiman's snout, flank or tail" {
  level = each(Level.all)
  place = level.caiman().spot(each(260.0, 196.0, 0.0, -200.0), each(0.0, 45.0))
  expect can_be_won(game_with(level, [place]))
}

test "a last froglet can be got aboard from all along a flank, where his back keeps some feet dry" {
  set_time_limit(2m)
  level = each(Level.all)
  place = level.caiman().spot(20.0 * F64(each(-6..=6)), each(-70.0, 70.0))
  expect can_be_won(game_with(level, [place]))
}

test "a last froglet can be got aboard from any side of any pad" {
  set_time_limit(2m)
  level = each(Level.all)
  pads = level.pond().pads
  place = pads[each(0..pads.size)] + direction(tau * F64(each(0..12)) / 12.0) * 63.01
  expect can_be_won(game_with(level, [place]))
}
