// These play whole dashes, to check that the game can be played as the brief says.
import math { pi, tau }
import ../helpers/games { game_with, play, sprint_toward }
import ../helpers/ponds { sitters_on }
import ./crowd { expect_smooth_landings }
import ./game { Game, longest_step }
import ./levels { Level }
import ./plane { direction, origin }

// Runs a route to its end, lets go, and waits for everyone to come down.
fn dash(edit game: Game, route: [Point]) {
  var pilot = Pilot { route }
  loop {
    game.step(pilot.steer(game.lizard), longest_step)
    if game.lizard.gait is not :sprinting or pilot.reached == route.size - 1 { break }
  }

  while game.lizard.gait is not :ashore or not game.rings.is_empty() {
    play(edit game, Controls {}, 5)
  }
}

fn after_lesson() -> Game {
  var game = Game(:soap_dish)
  dash(edit game, lesson_route)
  game
}

fn spread_about(game: Game, middle: Point) -> F64 {
  game.crowd.froglets.sum(froglet => distance(froglet.place, middle)) / 24.0
}

test "a wide loop gathers the crowd, and puts nobody aboard" {
  var game = Game(:soap_dish)
  middle = point(-150, 65)
  expect spread_about(game, middle) > 85.0
  dash(
    edit game,
    List.filled_by(70, step => middle + direction(pi + tau * F64(step) / 60.0) * 185.0),
  )
  expect spread_about(game, middle) < 72.0 and game.crowd.count_aboard() == 0
}

test "the lesson's loop and hairpin toss at least half of the crowd aboard" {
  expect after_lesson().crowd.count_aboard() >= 12
}

test "a dunking costs only the paddle" {
  var game = after_lesson()
  (aboard, seconds) = (game.crowd.count_aboard(), game.seconds)
  play(edit game, sprint_toward(origin), 2)
  play(edit game, Controls {}, 6)
  expect game.lizard.gait is :paddling(_)
  play(edit game, Controls {}, 100)
  expect game.crowd.count_aboard() == aboard and 1.2 < game.seconds - seconds < 2.0
}

test "a splash by the snout floats everyone off him, and he dozes off again" {
  var game = after_lesson()
  sitters = game.crowd.froglets.filter(froglet => froglet.is_on_pad())
  while game.caiman.is_asleep() { play(edit game, sprint_toward(game.caiman.snout()), 1) }
  play(edit game, Controls {}, 12)
  expect game.crowd.count_aboard() == 0
  play(edit game, Controls {}, 50)
  expect game.caiman.is_asleep()
  expect sitters.size > 0 and sitters.all(sitter => game.crowd.froglets.has(sitter))
  expect game.crowd.froglets.all(
    froglet => not (froglet.is_flying()
      or froglet.is_aboard()
      or game.caiman.has_body_at(froglet.place))
  )
}

// Charges at the caiman past one side of `place`, and turns back round the other.
fn hairpin(game: Game, place: Point, side: F64, slant: F64) -> List<Point> {
  forward = (game.caiman.center - place).normalize_or_zero().rotate(direction(slant))
  corners = [
    point(-130, 55.0 * side),
    point(60, 55.0 * side),
    point(110, 0),
    point(60, -65.0 * side),
    point(-150, -65.0 * side),
  ]
  in_pond = corners.map(corner => game.crowd.pond.keep_in(place, place + corner.rotate(forward)))
  rounded([game.lizard.place] + in_pond)
}

// Runs over a pad, and curls back to one side.
fn stamping_run(game: Game, middle: Point, side: F64) -> List<Point> {
  forward = (middle - game.lizard.place).normalize_or_zero()
  [middle + forward * 30.0, middle + point(0, 150.0 * side).rotate(forward), game.lizard.place]
}

// Walks round behind a loose froglet, and takes the best of a few hairpins round it, or of runs
// over its pad. If they would all wake the caiman, it takes none.
fn take_turn(edit game: Game, turn: Int) {
  loose = game.crowd.froglets.filter(froglet => not froglet.is_aboard())
  quarry = loose[turn * 7 % loose.size]
  place = quarry.place
  behind = place + (place - game.caiman.center).normalize_or_zero() * 1200.0
  play(edit game, Controls { steering: :toward(behind) }, 22)
  ways = [(1.0, 0.0), (-1.0, 0.0), (1.0, 0.4), (-1.0, -0.4), (1.0, -0.8), (-1.0, 0.8)]
  routes: List<List<Point>> = if quarry.slot() is some(slot) {
    [1.0, -1.0].map(side => stamping_run(game, game.crowd.pond.pads[slot.pad], side))
  } else {
    ways.map(((side, slant)) => hairpin(game, place, side, slant))
  }

  // The order changes with each turn, so that a tie doesn't repeat a dash that did no good.
  tries = List.filled_by(routes.size, at => {
    var attempt = game
    dash(edit attempt, routes[(at + turn) % routes.size])
    attempt
  })

  best = tries.max_by(attempt => attempt.crowd.count_aboard()) else panic("there are routes")
  if best.crowd.count_aboard() >= game.crowd.count_aboard() { game = best }
}

fn can_be_won(take game: Game) -> Bool {
  for turn in 0..60 {
    take_turn(edit game, turn)
    if game.is_won() { return true }
  }

  false
}

test "every pond can be won" {
  set_time_limit(2m)
  expect can_be_won(Game(each(Level.all)))
}

test "a last froglet can be got aboard from anywhere along the bank" {
  set_time_limit(2m)
  level = each(Level.all)
  by_bank = level.pond().keep_in(origin, direction(tau * F64(each(0..24)) / 24.0) * 2000.0)
  expect can_be_won(game_with(level, [by_bank]))
}

test "and from the caiman's snout, flank or tail" {
  level = each(Level.all)
  place = level.caiman().spot(each(260.0, 196.0, 0.0, -200.0), each(0.0, 45.0))
  expect can_be_won(game_with(level, [place]))
}

test "and from all along either flank, where his back takes some of a hairpin's footfalls" {
  set_time_limit(2m)
  level = each(Level.all)
  place = level.caiman().spot(20.0 * F64(each(-6..=6)), each(-70.0, 70.0))
  expect can_be_won(game_with(level, [place]))
}

test "and from any side of any pad" {
  set_time_limit(2m)
  level = each(Level.all)
  pads = level.pond().pads
  place = pads[each(0..pads.size)] + direction(tau * F64(each(0..12)) / 12.0) * 63.01
  expect can_be_won(game_with(level, [place]))
}

fn expect_sound_towers(game: Game) {
  perches = game.crowd.froglets.filter_map(froglet => if froglet.doing is :aboard(perch) {
    some((perch.seat, perch.level))
  } else {
    none
  })

  expect Set.of(perches).size == perches.size
  expect perches.all(((seat, level)) => level == 0 or perches.has((seat, level - 1)))
}

test "no two froglets share a place in a tower, and none sits on thin air" {
  expect_sound_towers(after_lesson())
}

// Takes turns until a dozen are aboard.
fn board_a_dozen(edit game: Game) {
  for turn in 0..60 {
    take_turn(edit game, turn)
    expect_sound_towers(game)
    if game.crowd.count_aboard() >= 12 { break }
  }

  expect game.crowd.count_aboard() >= 12
}

test "after a dive, the towers are built again from the bottom, on every pond" {
  set_time_limit(2m)
  var game = Game(each(Level.all))
  board_a_dozen(edit game)
  while game.caiman.is_asleep() { play(edit game, sprint_toward(game.caiman.snout()), 1) }
  play(edit game, Controls {}, 60)
  expect game.crowd.count_aboard() == 0 and game.caiman.is_asleep()
  board_a_dozen(edit game)
}

test "each froglet of the lesson's volley comes down at the height where it then sits" {
  var game = Game(:soap_dish), pilot = Pilot { route: lesson_route }
  for _ in 0..600 {
    before = game.crowd
    game.step(pilot.steer(game.lizard), longest_step)
    expect_smooth_landings(before, game.crowd)
  }

  expect game.crowd.count_aboard() >= 12
}

// Charges blindly about a pond whose pads are nearly full. Returns the most that sat on one.
fn check_pads_in_blind_play(level: Level) -> Int {
  pond = level.pond()
  var opening = level.opening()
  for pad in 0..pond.pads.size { opening.froglets.append(sitters_on(pond, pad, 5)) }
  var game = Game.from_opening(level, opening), most_sitting = 0
  for turn in 0..12 {
    place = game.crowd.froglets[turn * 7 % game.crowd.froglets.size].place
    var pilot = Pilot { route: hairpin(game, place, 1, F64(turn)) }
    for step in 0..500 {
      game.step(if step < 250 { pilot.steer(game.lizard) } else { Controls {} }, longest_step)
      for middle in pond.pads {
        near = game.crowd.froglets.filter(
          froglet => not froglet.is_flying() and distance(froglet.place, middle) < 62.99
        )
        expect near.size <= 6 and near.all(froglet => froglet.is_on_pad())
        most_sitting = max(most_sitting, near.size)
      }
    }
  }

  most_sitting
}

test "in blind play, no swimmer is ever on a pad, and pads fill up to six and no further" {
  set_time_limit(2m)
  expect Level.all.map(check_pads_in_blind_play).max() == 6
}
