// Checks the lily pads' rules, on a pond of its own.
import math { tau }
import ./caiman { Caiman }
import ./crowd { Crowd }
import ./froglet { Froglet }
import ./plane { Point, direction, distance, origin, point }
import ./pond { Pond }
import ./ripples { Ring, ring_at }

// It's so wide that nobody near the middle minds the bank, or can reach the caiman.
fn lake_with(pads: [Point]) -> Pond { Pond { half_width: 1500, half_height: 1500, pads } }

const far_sleeper = Caiman { center: point(0, -1000), angle: 0 }

// The rings spread for a number of steps.
fn pass(edit crowd: Crowd, take rings: List<Ring>, steps: Int) {
  for _ in 0..steps {
    crowd.step(far_sleeper, rings, 0.02)
    for edit ring in rings { ring.age += 0.02 }
    rings.retain(ring => not ring.is_spent())
  }
}

test "a ring that has passed under a pad pushes just as it would with no pad there" {
  swimmer = Froglet { place: point(70, 0) }
  var beyond_pad = Crowd(lake_with([origin]), [swimmer]), in_open = Crowd(lake_with([]), [swimmer])
  pass(edit beyond_pad, [ring_at(-60, 0, 6)], 100)
  pass(edit in_open, [ring_at(-60, 0, 6)], 100)
  expect beyond_pad.froglets == in_open.froglets and in_open.froglets[0].place.x > 72.0
}

test "a swimmer that's driven at a pad by ring after ring never comes inside the rim" {
  (way, aside) = (direction(tau * F64(each(0..12)) / 12.0), each(0.0, 2.0, -30.0))
  var crowd = Crowd(lake_with([origin]), [Froglet { place: point(-80, aside).rotate(way) }])
  for _ in 0..100 {
    foot = crowd.froglets[0].place - way * 20.0
    pass(edit crowd, [ring_at(foot.x, foot.y, 12)], 10)
    expect crowd.froglets[0].place.length() >= 63.0
  }

  // Unless it's driven dead at the middle, it slides round and carries on.
  expect aside == 0.0 or crowd.froglets[0].place.dot(way) > 100.0
}
