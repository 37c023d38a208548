import math { pi }
import ./plane { direction, point }

const east = point(1, 0)
const west = point(-1, 0)

// This isn't in helpers/, since it needs this module's private constants.
pub fn ring_at(x: F64, y: F64, radius: F64, heading: Point = east) -> Ring {
  Ring {
    footfall: Footfall { place: point(x, y), heading },
    age: (radius - first_radius) / spreading_speed,
  }
}

test "a ring pushes straight outward, and only under its band" {
  rings = [ring_at(0, 0, 80)]
  expect distance(push_at(rings, point(0, each(72.1, 73.0, 80.0, 87.0, 87.9))), point(0, 39))
    < 0.001
  expect push_at(rings, point(0, each(0.0, 71.0, 71.9, 88.1, 89.0))) == origin
}

test "many rings together never push as fast as they spread" {
  rings = List.filled(9, ring_at(0, 0, 20))
  expect push_at(rings, point(20, 0)).length() < spreading_speed
}

test "rings from the two legs of a hairpin throw a froglet the way the first leg went" {
  rings = [ring_at(0, -70, 70, heading: east), ring_at(0, 30, 30, heading: west)]
  expect toss_at(rings, origin) == point(300, 0)
  expect toss_at(rings, point(0, 20)) is none
}

test "tired rings, or those of a straight run, throw it only a little way" {
  wide_loop = [ring_at(0, -155, 155, heading: east), ring_at(0, 150, 150, heading: west)]
  expect toss_at(wide_loop, origin) is some(toss) and 30.0 < toss.x < 40.0
  expect toss_at([ring_at(-25, 0, 25), ring_at(12, 0, 12)], origin) == point(30, 0)
}

test "rings that cross at an angle, or travel together, pop nothing" {
  other = each(ring_at(50, 0, 50), ring_at(0, -90, 90), ring_at(40, 30, 50))
  expect toss_at([ring_at(0, -70, 70), other], origin) is none
}

test "head-on means over 135° apart" {
  (degrees, pops) = each((134.0, false), (136.0, true), (-134.0, false), (-136.0, true))
  other = direction(degrees * pi / 180.0) * 50.0
  expect (toss_at([ring_at(70, 0, 70), ring_at(other.x, other.y, 50)], origin) is not none) == pops
}
