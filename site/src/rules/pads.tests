// Checks the lily pads' rules, on a pond of its own.
import math { tau }
import ./caiman { Caiman }
import ./crowd { Crowd }
import ./froglet { Froglet, far_sleeper, hairpin_at, lake_with, sitters_on }
import ./plane { Point, direction, distance, origin, point }
import ./pond { Pond }
import ./ripples { Ring, ring_at }

// The rings spread for a number of steps.
fn pass(edit crowd: Crowd, take rings: List<Ring>, steps: Int) {
  for _ in 0..steps {
    crowd.step(far_sleeper, rings, 0.02)
    for edit ring in rings { ring.age += 0.02 }
    rings.retain(ring => not ring.is_spent())
  }
}

test "a ring that has passed under a pad pushes just as it would with no pad there" {
  swimmer = Froglet { place: point(70, 0) }
  var beyond_pad = Crowd(lake_with([origin]), [swimmer]), in_open = Crowd(lake_with([]), [swimmer])
  pass(edit beyond_pad, [ring_at(-60, 0, 6)], 100)
  pass(edit in_open, [ring_at(-60, 0, 6)], 100)
  expect beyond_pad.froglets == in_open.froglets and in_open.froglets[0].place.x > 72.0
}

test "a swimmer that's driven at a pad by ring after ring never comes inside the rim" {
  (way, aside) = (direction(tau * F64(each(0..12)) / 12.0), each(0.0, 2.0, -30.0))
  var crowd = Crowd(lake_with([origin]), [Froglet { place: point(-80, aside).rotate(way) }])
  for _ in 0..100 {
    foot = crowd.froglets[0].place - way * 20.0
    pass(edit crowd, [ring_at(foot.x, foot.y, 12)], 10)
    expect crowd.froglets[0].place.length() >= 63.0
  }

  // Unless it's driven dead at the middle, it slides round and carries on.
  expect aside == 0.0 or crowd.froglets[0].place.dot(way) > 100.0
}

test "of three that are tossed together at four sitters, two get on, and one lands by the rim" {
  pond = lake_with([origin])
  var crowd = Crowd(pond, sitters_on(pond, 0, 4) + List.filled(3, Froglet { place: point(0, 300) }))
  pass(edit crowd, hairpin_at(0, 300), 1)
  expect crowd.froglets[4..].all(froglet => froglet.is_flying())
  pass(edit crowd, [], 59)
  expect crowd.froglets[..6].all(froglet => froglet.is_on_pad() and froglet.place.length() < 30.0)
  expect Set.of(crowd.froglets[..6].map(froglet => froglet.slot())).size == 6
  expect crowd.froglets[6].is_floating() and crowd.froglets[6].place.length().is_near(63, 0.1)
  expect crowd.count_aboard() == 0
}

test "rings neither push nor pop a sitter, even where they meet head-on under it" {
  pond = lake_with([origin])
  var crowd = Crowd(pond, sitters_on(pond, 0, 6))
  pass(edit crowd, [ring_at(-60, 0, 6), ring_at(60, 0, 6, heading: point(-1, 0))], 100)
  for sitter in sitters_on(pond, 0, 6) {
    pass(edit crowd, hairpin_at(sitter.place.x, sitter.place.y), 5)
  }

  expect crowd.froglets == sitters_on(pond, 0, 6)
}
