import ../helpers/games { game_with, sunk_at }
import ../helpers/ponds { water_grid }
import ../rules/levels { Level }
import ../rules/plane { distance }

test "as a foot lands, it's drawn where the rules put the footfall" (side: Side) {
  lizard = Lizard { place: point(30, 40), heading: 2, gait: :sprinting, stride_side: side }
  drawn = foot_of(lizard, side, 0)
  expect distance(lizard.place + drawn.rotate(direction(2)), lizard.foot()) < 0.001
}

test "wherever the lizard sinks, each new ring has a foot on it, even at ten frames a second" {
  set_time_limit(2m)
  (level, steps_a_frame) = (each(Level.all), each(1, 5))
  calm = game_with(level, level.froglet_places()[..1])
  for place in water_grid(level.pond(), 40) {
    var game = sunk_at(calm, place, place.x)
    while game.lizard.is_dunked() {
      for _ in 0..steps_a_frame { game.step(Controls {}, 0.02) }
      planted = kicks_in(game).filter(kick => kick.lift == 0.0).map(kick => kick.place)
      fresh = game.rings.filter(ring => ring.age < 0.1)
      expect fresh.all(ring => planted.has(ring.footfall.place))
      expect planted.all(foot => game.rings.any(ring => ring.footfall.place == foot))
    }
  }
}

test "a foot is raised before each slap and comes down at its ring, and none is under a pad" {
  (place, slaps) = each((point(-400, 40), 3), (point(0, 160), 0))
  var game = sunk_at(Game(:soap_dish), place, pi / 2.0), raised = List<Kick>()
  while game.lizard.is_dunked() {
    game.step(Controls {}, 0.01)
    raised.append(kicks_in(game).filter(kick => kick.lift > 0.0))
  }

  expect game.rings.size == slaps and raised.is_empty() == (slaps == 0)
  for ring in game.rings {
    own = raised.filter(kick => distance(kick.place, ring.footfall.place) < 0.001)
    expect own.size > 10 and own.all(kick => kick.side == ring.footfall.slapping_side)
    expect own[0].lift > 0.9 and own[own.size - 1].lift < 0.1
  }
}
