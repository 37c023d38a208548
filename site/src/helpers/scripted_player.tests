// A player that runs whole dashes with the pilot, and tries its moves in advance. It needs no page.
import ../rules/game { Game, longest_step }
import ../rules/lizard { Controls }
import ../rules/pilot { Pilot, lesson_route, rounded }
import ../rules/plane { Point, direction, point }
import ./games { play }

// Runs a route to its end, lets go, and waits for everyone to come down.
pub fn run_route(edit game: Game, route: [Point]) {
  var pilot = Pilot { route }
  loop {
    game.step(pilot.steer(game.lizard), longest_step)
    if game.lizard.gait is not :sprinting or pilot.reached == route.size - 1 { break }
  }

  while game.lizard.gait is not :ashore or not game.rings.is_empty() {
    play(edit game, Controls {}, 5)
  }
}

// The Soap Dish after the lesson's loop and hairpin.
pub fn after_lesson() -> Game {
  var game = Game(:soap_dish)
  run_route(edit game, lesson_route)
  game
}

// Charges at the caiman past one side of `place`, and turns back round the other.
pub fn hairpin(game: Game, place: Point, side: F64, slant: F64) -> List<Point> {
  forward = (game.caiman.center - place).normalize_or_zero().rotate(direction(slant))
  corners = [
    point(-130, 55.0 * side),
    point(60, 55.0 * side),
    point(110, 0),
    point(60, -65.0 * side),
    point(-150, -65.0 * side),
  ]
  in_pond = corners.map(corner => game.crowd.pond.keep_in(place, place + corner.rotate(forward)))
  rounded([game.lizard.place] + in_pond)
}

// Runs over a pad, and curls back to one side.
fn stamping_run(game: Game, middle: Point, side: F64) -> List<Point> {
  forward = (middle - game.lizard.place).normalize_or_zero()
  [middle + forward * 30.0, middle + point(0, 150.0 * side).rotate(forward), game.lizard.place]
}

// Walks round behind a loose froglet, and takes the best of a few hairpins round it, or of runs
// over its pad. If they would all wake the caiman, it takes none.
pub fn take_turn(edit game: Game, turn: Int) {
  loose = game.crowd.froglets.filter(froglet => not froglet.is_aboard())
  quarry = loose[turn * 7 % loose.size]
  place = quarry.place
  behind = place + (place - game.caiman.center).normalize_or_zero() * 1200.0
  play(edit game, Controls { steering: :toward(behind) }, 22)
  ways = [(1.0, 0.0), (-1.0, 0.0), (1.0, 0.4), (-1.0, -0.4), (1.0, -0.8), (-1.0, 0.8)]
  routes: List<List<Point>> = if quarry.slot() is some(slot) {
    [1.0, -1.0].map(side => stamping_run(game, game.crowd.pond.pads[slot.pad], side))
  } else {
    ways.map(((side, slant)) => hairpin(game, place, side, slant))
  }

  // The order changes with each turn, so that a tie doesn't repeat a dash that did no good.
  tries = List.filled_by(routes.size, at => {
    var attempt = game
    run_route(edit attempt, routes[(at + turn) % routes.size])
    attempt
  })

  best = tries.max_by(attempt => attempt.crowd.count_aboard()) else panic("there are routes")
  if best.crowd.count_aboard() >= game.crowd.count_aboard() { game = best }
}
