// Checks the lily pads' rules for swimmers and sitters. stamps.tests runs the lizard over them.
import math { tau }
import ../helpers/ponds { far_sleeper, hairpin_at, lake_with, sitters_on }
import ../helpers/scripted_player { hairpin }
import ./crowd { Crowd }
import ./froglet { Froglet }
import ./game { Game, longest_step }
import ./levels { Level }
import ./lizard { Controls }
import ./pilot { Pilot }
import ./plane { direction, distance, origin, point }
import ./ripples { Ring, ring_at }

// The rings spread for a number of steps.
fn pass_steps(edit crowd: Crowd, take rings: List<Ring>, steps: Int) {
  for _ in 0..steps {
    crowd.step(far_sleeper, rings, none, 0.02)
    for edit ring in rings { ring.age += 0.02 }
    rings.retain(ring => not ring.is_spent())
  }
}

test "a ring that has passed under a pad pushes just as it would with no pad there" {
  swimmer = Froglet { place: point(70, 0) }
  var beyond_pad = Crowd(lake_with([origin]), [swimmer]), in_open = Crowd(lake_with([]), [swimmer])
  pass_steps(edit beyond_pad, [ring_at(-60, 0, 6)], 100)
  pass_steps(edit in_open, [ring_at(-60, 0, 6)], 100)
  expect beyond_pad.froglets == in_open.froglets and in_open.froglets[0].place.x > 72.0
}

test "a swimmer that's driven at a pad by ring after ring never comes inside the rim" {
  (way, aside) = (direction(tau * F64(each(0..12)) / 12.0), each(0.0, 2.0, -30.0))
  var crowd = Crowd(lake_with([origin]), [Froglet { place: point(-80, aside).rotate(way) }])
  for _ in 0..100 {
    foot = crowd.froglets[0].place - way * 20.0
    pass_steps(edit crowd, [ring_at(foot.x, foot.y, 12)], 10)
    expect crowd.froglets[0].place.length() >= 63.0
  }

  // Unless it's driven dead at the middle, it slides round and carries on.
  expect aside == 0.0 or crowd.froglets[0].place.dot(way) > 100.0
}

test "of three that are tossed together at four sitters, two get on, and one lands by the rim" {
  pond = lake_with([origin])
  var crowd = Crowd(pond, sitters_on(pond, 0, 4) + List.filled(3, Froglet { place: point(0, 300) }))
  pass_steps(edit crowd, hairpin_at(0, 300), 1)
  expect crowd.froglets[4..].all(froglet => froglet.is_flying())
  pass_steps(edit crowd, [], 59)
  expect crowd.froglets[..6].all(froglet => froglet.is_on_pad() and froglet.place.length() < 30.0)
  expect Set.of(crowd.froglets[..6].map(froglet => froglet.slot())).size == 6
  expect crowd.froglets[6].is_floating() and crowd.froglets[6].place.length().is_near(63, 0.1)
  expect crowd.count_aboard() == 0
}

test "rings neither push nor pop a sitter, even where they meet head-on under it" {
  pond = lake_with([origin])
  var crowd = Crowd(pond, sitters_on(pond, 0, 6))
  pass_steps(edit crowd, [ring_at(-60, 0, 6), ring_at(60, 0, 6, heading: point(-1, 0))], 100)
  for sitter in sitters_on(pond, 0, 6) {
    pass_steps(edit crowd, hairpin_at(sitter.place.x, sitter.place.y), 5)
  }

  expect crowd.froglets == sitters_on(pond, 0, 6)
}

test "a stamp flings those who sit on that pad, and one who's on its way lands and waits" {
  pond = lake_with([origin, point(300, 0)])
  var crowd = Crowd(
    pond,
    sitters_on(pond, 0, 2) + sitters_on(pond, 1, 1) + [Froglet { place: point(0, 300) }],
  )
  pass_steps(edit crowd, hairpin_at(0, 300), 1)

  // The last has it land in the very step of the stamp.
  pass_steps(edit crowd, [], each(0, 30, 58))
  crowd.step(far_sleeper, [], 0, 0.02)
  expect crowd.froglets[..2].map(froglet => froglet.seat()) == [some(0), some(1)]
  pass_steps(edit crowd, [], 200)
  expect crowd.count_aboard() == 2 and crowd.froglets[2..].all(froglet => froglet.is_on_pad())
  crowd.step(far_sleeper, [], 0, 0.02)
  pass_steps(edit crowd, [], 59)
  expect crowd.count_aboard() == 3 and crowd.froglets[2..3] == sitters_on(pond, 1, 1)
}

test "a stamp frees its sitters' slots, and not those of froglets on their way" {
  pond = lake_with([origin])
  swimmers = [Froglet { place: point(0, 300) }] + List.filled(6, Froglet { place: point(-90, 300) })
  var crowd = Crowd(pond, sitters_on(pond, 0, 3) + swimmers)
  pass_steps(edit crowd, hairpin_at(0, 300), 1)
  crowd.step(far_sleeper, [], 0, 0.02)
  pass_steps(edit crowd, hairpin_at(-90, 300), 1)
  pass_steps(edit crowd, [], 60)
  slots = crowd.froglets.filter_map(froglet => froglet.slot())
  expect crowd.count_aboard() == 3 and slots.size == 6 and Set.of(slots).size == 6
}

// Charges blindly about a pond whose pads are nearly full. Returns the most that sat on one.
fn check_pads_in_blind_play(level: Level) -> Int {
  pond = level.pond()
  var opening = level.opening()
  for pad in 0..pond.pads.size { opening.froglets.append(sitters_on(pond, pad, 5)) }
  var game = Game.from_opening(level, opening), most_sitting = 0
  for turn in 0..12 {
    place = game.crowd.froglets[turn * 7 % game.crowd.froglets.size].place
    var pilot = Pilot { route: hairpin(game, place, 1, F64(turn)) }
    for step in 0..500 {
      game.step(if step < 250 { pilot.steer(game.lizard) } else { Controls {} }, longest_step)
      for middle in pond.pads {
        near = game.crowd.froglets.filter(
          froglet => not froglet.is_flying() and distance(froglet.place, middle) < 62.99
        )
        expect near.size <= 6 and near.all(froglet => froglet.is_on_pad())
        most_sitting = max(most_sitting, near.size)
      }
    }
  }

  most_sitting
}

test "in blind play, no swimmer is ever on a pad, and pads fill up to six and no further" {
  set_time_limit(2m)
  expect Level.all.map(check_pads_in_blind_play).max() == 6
}
