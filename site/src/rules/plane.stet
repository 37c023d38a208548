// Points and angles on the water. The middle of the pond is (0, 0), y points down, and angles are
// in radians, clockwise from the x axis.
import math { pi, tau }
import vectors

pub type Point = vectors.Vec2<F64>

pub const origin = point(0, 0)

pub fn point(x: F64, y: F64) -> Point { vectors.vec2(x, y) }

// One unit in the direction of `angle`.
pub fn direction(angle: F64) -> Point { point(angle.cos(), angle.sin()) }

pub fn angle_of(arrow: Point) -> F64 { arrow.y.atan2(arrow.x) }

pub fn distance(a: Point, b: Point) -> F64 { (a - b).length() }

// The shorter way round from one angle to another. It's positive if that's clockwise.
pub fn turn_between(from: F64, to: F64) -> F64 { (to - from + pi).floor_mod(tau) - pi }

pub fn limited(arrow: Point, longest: F64) -> Point {
  length = arrow.length()
  if length > longest { arrow * (longest / length) } else { arrow }
}

// The ponds take up a small part of this. Much further out, rounding would swallow a small move.
pub spec fn is_in_garden(place: Point) -> Bool { place.x.abs() <= 1e4 and place.y.abs() <= 1e4 }

// Where something gets to if it goes `reach` along the way from one place to another.
pub fn moved_toward(from: Point, to: Point, reach: F64) -> Point {
  claim if is_in_garden(from) and is_in_garden(to) and 0.1 <= reach < distance(from, to) {
    distance(result, to) <= distance(from, to) - reach + 0.01
  } by {
    shortens_the_gap(from, to, reach)
  }

  gap = distance(from, to)
  to + (from - to) * ((gap - reach) / gap)
}

// Both parts of the arrow shrink by the same share, so its length does too.
proof fn shortens_the_gap(from: Point, to: Point, reach: F64) {
  require is_in_garden(from), is_in_garden(to), 0.1 <= reach < distance(from, to)

  spec gap = distance(from, to)
  spec share = (gap - reach) / gap
  spec next = to + (from - to) * share
  claim distance(next, to) <= gap - reach + 0.01

  (before, after) = (from - to, next - to)
  prove 0.1 <= gap <= 3e4  // This bounds every rounding below.
  prove (before.x * before.x + before.y * before.y - gap * gap).abs() <= 1e-5
  prove 0.0 <= share <= 1.001  // It doesn't overshoot.
  prove (share * gap - (gap - reach)).abs() <= 1e-9
  prove (after.x - before.x * share).abs() <= 1e-10
  prove (after.y - before.y * share).abs() <= 1e-10
  prove after.x * after.x + after.y * after.y <= (share * gap) * (share * gap) + 5e-5
  prove distance(next, to) <= share * gap + 0.009
}

// The point between `start` and `end` that's nearest to `place`.
pub fn nearest_on_line(place: Point, start: Point, end: Point) -> Point {
  line = end - start
  if line == origin { return start }
  start + line * ((place - start).dot(line) / line.length_squared()).clamp(0, 1)
}

expect turn_between(0.1, tau - 0.1).is_near(-0.2, 1e-9)
expect limited(point(6, 8), 5) == point(3, 4) and limited(point(3, 4), 9) == point(3, 4)
expect moved_toward(point(7, 9), point(1, 1), 5) == point(4, 5)
expect nearest_on_line(point(5, 7), origin, point(10, 0)) == point(5, 0)
expect nearest_on_line(point(15, 7), origin, point(10, 0)) == point(10, 0)
