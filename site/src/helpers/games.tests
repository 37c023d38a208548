// Sets up a game at the moment that a test needs, and plays it on, with no page.
import ../rules/caiman { Caiman, Seat, seat_count }
import ../rules/froglet { Flight, Froglet, flight_seconds }
import ../rules/game { Game, longest_step, with_lizard }
import ../rules/levels { Level, Opening }
import ../rules/lizard { Controls, Lizard, sinking_speed, sprint_speed, straddle }
import ../rules/plane { Point, distance, point }
import ./ponds { sitters_on }

pub const straight_on = Controls { is_sprinting: true }

pub fn sprint_toward(target: Point) -> Controls {
  Controls { is_sprinting: true, steering: :toward(target) }
}

pub fn play(edit game: Game, controls: Controls, tenths: Int) {
  for _ in 0..tenths * 5 { game.step(controls, longest_step) }
}

// A game whose only froglets are swimming at `places`.
pub fn game_with(level: Level, places: [Point]) -> Game {
  froglets = places.map(place => Froglet { place })
  Game.from_opening(level, Opening { caiman: level.caiman(), froglets })
}

// A froglet is about to land on each of `seats`, so the first step wins.
pub fn about_to_win(caiman: Caiman, seats: [Seat]) -> Opening {
  froglets = seats.map(seat => {
    place = caiman.seat(seat)
    Froglet {
      place,
      doing: :flying(Flight { from: place, to: place, goal: :seat(seat), seconds: flight_seconds }),
    }
  })

  Opening { caiman, froglets }
}

// The seats of the froglets in towers of these heights.
pub fn seats_for(towers: [Int]) -> List<Seat> {
  var seats = List<Seat>()
  for seat in 0..seat_count { seats.grow_by(towers[seat], seat) }
  seats
}

// `towers` has a height for each seat, and `sitting` a count for each of the first few pads. `turn`
// is how far the caiman has drifted round.
pub fn loaded_opening(
  level: Level,
  towers: [Int],
  sitting: [Int] = [],
  turn: F64 = 0.0,
) -> Opening {
  caiman = Caiman { ..level.caiman(), angle: level.caiman().angle + turn }
  var opening = about_to_win(caiman, seats_for(towers))
  for pad, count in sitting {
    opening.froglets.append(sitters_on(level.pond(), pad, count))
  }

  opening
}

// The same once the towers have landed. With no sitters, the pond is won.
pub fn loaded_game(level: Level, towers: [Int], sitting: [Int] = [], turn: F64 = 0.0) -> Game {
  var game = Game.from_opening(level, loaded_opening(level, towers, sitting: sitting, turn: turn))
  game.step(Controls {}, 0)
  game
}

// The game once a sprinting foot has come down at a spot on the caiman.
pub fn after_footfall(game: Game, x: F64, y: F64) -> Game {
  after_footfall_at(game, game.caiman.spot(x, y))
}

// The same for a spot on the pond.
pub fn after_footfall_at(game: Game, foot: Point) -> Game {
  place = foot + point(0, straddle)
  lizard = Lizard { place, heading: 0, gait: :sprinting, speed: sprint_speed, stride: 1 }
  var next = with_lizard(game, lizard)
  next.step(straight_on, 0)
  expect distance(next.lizard.foot(), foot) < 0.001
  next
}

// The game just as the lizard sinks at `place`.
pub fn sunk_at(game: Game, place: Point, heading: F64) -> Game {
  lizard = Lizard { place, heading, gait: :sprinting, speed: sinking_speed - 1.0 }
  var sunk = with_lizard(game, lizard)
  sunk.step(Controls {}, 0)
  expect sunk.lizard.is_dunked()
  sunk
}

// The game just as the lizard sinks, after a short dash to 100 units from anything.
pub fn after_letting_go() -> Game {
  var game = Game(:soap_dish)
  for _ in 0..18 { game.step(straight_on, 1.0 / 60.0) }
  while not game.lizard.is_dunked() { game.step(Controls {}, 1.0 / 60.0) }
  game
}

// The lizard goes back to the bank at once, so that it does nothing more.
pub fn resting(game: Game) -> Game { with_lizard(game, Game(game.level).lizard) }

pub fn after_rest(game: Game, tenths: Int) -> Game {
  var rested = resting(game)
  play(edit rested, Controls {}, tenths)
  rested
}
