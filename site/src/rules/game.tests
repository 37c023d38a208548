import ../helpers/games { after_footfall, after_footfall_at, game_with, play, sprint_toward }
import ../helpers/scripted_player { after_lesson }
import ./caiman { Mood }
import ./lizard { Steering }
import ./plane { angle_of, origin, point }

// This isn't in helpers/, since only this module may set a game's fields.
pub fn with_lizard(game: Game, lizard: Lizard) -> Game { Game { ..game, lizard } }

test "each pond starts calm, with its dozens of froglets and a stopped clock" {
  (level, count) = each(
    (Level.soap_dish, 24),
    (Level.jelly_bean, 36),
    (Level.peanut, 36),
    (Level.clover, 48),
    (Level.lazy_susan, 60),
  )
  var game = Game(level)
  play(edit game, Controls {}, 10)
  expect game.crowd.froglets.size == count and game.crowd.count_aboard() == 0
  expect game.rings.is_empty() and game.seconds == 0.0 and not game.is_won()
}

test "every stride on the water makes a ring, and sinking makes just three more" {
  var game = Game(:soap_dish)
  play(edit game, sprint_toward(point(0, 250)), 10)
  expect game.rings.size == 6  // A second's sprint is 255 long, and a stride is 40.
  expect game.seconds.is_near(1, 0.03)
  play(edit game, Controls {}, 5)
  expect game.lizard.is_dunked()
  play(edit game, Controls {}, 18)
  expect game.rings.size == 3
  play(edit game, Controls {}, 4)
  expect game.rings.is_empty()
}

test "a ring spreads for a second and three quarters, and is then gone" {
  var game = Game(:soap_dish)
  while game.rings.is_empty() { game.step(sprint_toward(point(0, 250)), longest_step) }
  first = game.rings[0].footfall
  play(edit game, Controls {}, 10)
  expect game.rings[0].footfall == first and game.rings[0].radius().is_near(94, 0.001)
  play(edit game, Controls {}, 7)
  expect game.rings.count(ring => ring.footfall == first) == 1
  play(edit game, Controls {}, 1)
  expect game.rings.count(ring => ring.footfall == first) == 0
}

test "a lone froglet lies still until a ring's edge reaches it, and then moves straight away" {
  resting = point(-380, 130)
  var game = game_with(:soap_dish, [resting])
  while game.rings.all(ring => distance(ring.footfall.place, resting) > ring.radius() + 8.0) {
    expect game.crowd.froglets[0].place == resting
    game.step(sprint_toward(point(0, 0)), longest_step)
  }

  ring = game.rings.first_where(ring => ring.covers(resting)) else panic("one has just reached it")
  moved = game.crowd.froglets[0].place - resting
  expect moved.length() > 0.05
  expect angle_of(moved).is_near(angle_of(resting - ring.footfall.place), 1e-6)
}

test "with no rings, froglets that touch shoulder each other apart, and the rest lie still" {
  alone = point(-200, 100)
  var game = game_with(:soap_dish, [point(-200, 60), point(each(-200.0, -195.0), 60), alone])
  play(edit game, Controls {}, 20)
  froglets = game.crowd.froglets
  expect 20.0 < distance(froglets[0].place, froglets[1].place) < 35.0
  expect froglets[2].place == alone
}

test "running over the caiman's back makes no rings there, and doesn't wake it" {
  var game = Game(:peanut)
  for _ in 0..23 {
    play(edit game, sprint_toward(point(500, -80)), 1)
    expect not game.rings.any(ring => game.caiman.has_body_at(ring.footfall.place))
  }

  expect game.caiman.has_body_at(game.lizard.place) and game.caiman.is_asleep()
}

test "a foot splashes beside him and on his snout or tail, but not on his back" {
  (x, y, rings, wakes) = each(
    (-118.0, 37.0, 1, false),  // by a hip
    (140.0, 34.0, 1, true),    // by a cheek
    (0.0, 0.0, 0, false),
    (0.0, 41.0, 0, false),
    (-170.0, 0.0, 1, false),
    (180.0, 0.0, 1, true),
  )
  game = after_footfall(Game(each(Level.all)), x, y * each(1.0, -1.0))
  expect game.rings.size == rings and game.caiman.is_asleep() != wakes
}

test "his back keeps a foot dry while he glares, and not while he's under" {
  (mood, rings) = each((Mood.glaring(0.5), 0), (Mood.diving(1.5), 1))
  game = Game { ..Game(:soap_dish), caiman: Caiman { ..Level.soap_dish.caiman(), mood } }
  expect after_footfall(game, 0, 0).rings.size == rings
}

test "a dunking costs only the paddle" {
  var game = after_lesson()
  (aboard, seconds) = (game.crowd.count_aboard(), game.seconds)
  play(edit game, sprint_toward(origin), 2)
  play(edit game, Controls {}, 6)
  expect game.lizard.is_dunked()
  play(edit game, Controls {}, 100)
  expect game.crowd.count_aboard() == aboard and 1.2 < game.seconds - seconds < 2.0
}

test "a splash by the snout floats everyone off him, and he dozes off again" {
  var game = after_lesson()
  sitters = game.crowd.froglets.filter(froglet => froglet.is_on_pad())
  while game.caiman.is_asleep() { play(edit game, sprint_toward(game.caiman.snout()), 1) }
  play(edit game, Controls {}, 12)
  expect game.crowd.count_aboard() == 0
  play(edit game, Controls {}, 50)
  expect game.caiman.is_asleep()
  expect sitters.size > 0 and sitters.all(sitter => game.crowd.froglets.has(sitter))
  expect game.crowd.froglets.all(
    froglet => not (froglet.is_flying()
      or froglet.is_aboard()
      or game.caiman.has_body_at(froglet.place))
  )
}

data Move { x: i8, y: i8, is_sprinting: Bool }
type Moves = List<Move> where it.size <= 12

test "however the lizard runs, no froglet is lost, and letting go brings it ashore" (
  level: Level,
  moves: Moves,
) {
  var game = game_with(level, level.froglet_places()[..8])
  for move in moves {
    target = point(F64(move.x), F64(move.y)) * 6.0
    play(edit game, Controls { is_sprinting: move.is_sprinting, steering: :toward(target) }, 8)
    expect game.crowd.froglets.count(froglet => game.crowd.pond.is_water(froglet.place)) == 8
  }

  play(edit game, Controls {}, 40)
  expect game.lizard.gait is :ashore
}

type Aim = left | ahead | right | pointer(x: i8, y: i8)
type FrameRate = Int where 50 <= it <= 240
type HeldTenths = Int where 1 <= it <= 30
data Hold { aim: Aim, is_sprinting: Bool, tenths: HeldTenths }
type Holds = List<Hold> where it.size <= 12

fn Hold.controls(self) -> Controls {
  steering: Steering = match @aim {
    :left => :turn(-1)
    :ahead => :turn(0)
    :right => :turn(1)
    :pointer(x, y) => :toward(point(F64(x) * 5.0, F64(y) * 3.0))
  }

  Controls { is_sprinting: @is_sprinting, steering }
}

test "in any play, at any frame rate, dashes make rings, only on water, and paddles are short" (
  level: Level,
  rate: FrameRate,
  holds: Holds,
) {
  var game = game_with(level, level.froglet_places()[..1]), owes_ring = false, strokes = 0
  for hold in holds {
    for _ in 0..hold.tenths * rate / 10 {
      was_ashore = game.lizard.gait is :ashore
      game.step(hold.controls(), 1.0 / F64(rate))
      if was_ashore and game.lizard.gait is :sprinting { owes_ring = true }
      if game.rings.any(ring => ring.age == 0.0) { owes_ring = false }
      expect game.lizard.gait is :sprinting or not owes_ring
      expect game.rings.all(ring => game.crowd.pond.is_water(ring.footfall.place))

      strokes = if game.lizard.is_dunked() { strokes + 1 } else { 0 }
      expect strokes < 3 * rate

      // It never stands on the water, or runs off into the garden.
      room = game.crowd.pond.room_at(game.lizard.place)
      expect room > -30.0 and (room <= 0.0 or game.lizard.gait is not :ashore)
    }
  }
}

test "a foot inside a pad's rim is a stamp and makes no ring, and one outside it splashes" {
  middle = point(-300, 0)
  game = Game {
    ..Game(:soap_dish),
    crowd: Crowd(Pond { ..Level.soap_dish.pond(), pads: [middle] }, []),
  }

  (gap, stamps, rings) = each((0.0, 1, 0), (44.5, 1, 0), (45.5, 0, 1))
  stamped = after_footfall_at(game, middle + direction(each(0.0, 2.0, 4.0)) * gap)
  expect stamped.stamps.size == stamps and stamped.rings.size == rings
}
