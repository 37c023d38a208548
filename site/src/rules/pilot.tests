// Checks that the routes which the game teaches do what the brief says.
import math { pi, tau }
import ../helpers/scripted_player { after_lesson, run_route }
import ./game { Game }
import ./plane { direction }

fn spread_about(game: Game, middle: Point) -> F64 {
  game.crowd.froglets.sum(froglet => distance(froglet.place, middle)) / 24.0
}

test "a wide loop gathers the crowd, and puts nobody aboard" {
  var game = Game(:soap_dish)
  middle = point(-150, 65)
  expect spread_about(game, middle) > 85.0
  run_route(
    edit game,
    List.filled_by(70, step => middle + direction(pi + tau * F64(step) / 60.0) * 185.0),
  )
  expect spread_about(game, middle) < 72.0 and game.crowd.count_aboard() == 0
}

test "the lesson's loop and hairpin toss at least half of the crowd aboard" {
  expect after_lesson().crowd.count_aboard() >= 12
}
