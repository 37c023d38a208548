// Points and angles on the water. The middle of the pond is (0, 0), y points down, and angles are
// in radians, clockwise from the x axis.
import math { pi, tau }
import vectors

pub type Point = vectors.Vec2<F64>

pub const origin = point(0, 0)

pub fn point(x: F64, y: F64) -> Point { vectors.vec2(x, y) }

// One unit in the direction of `angle`.
pub fn direction(angle: F64) -> Point { point(angle.cos(), angle.sin()) }

pub fn angle_of(arrow: Point) -> F64 { arrow.y.atan2(arrow.x) }

pub fn distance(a: Point, b: Point) -> F64 { (a - b).length() }

// The shorter way round from one angle to another. It's positive if that's clockwise.
pub fn turn_between(from: F64, to: F64) -> F64 { (to - from + pi).floor_mod(tau) - pi }

pub fn limited(arrow: Point, longest: F64) -> Point {
  length = arrow.length()
  if length > longest { arrow * (longest / length) } else { arrow }
}

// The point between `start` and `end` that's nearest to `place`.
pub fn nearest_on_line(place: Point, start: Point, end: Point) -> Point {
  line = end - start
  if line == origin { return start }
  start + line * ((place - start).dot(line) / line.length_squared()).clamp(0, 1)
}

expect turn_between(0.1, tau - 0.1).is_near(-0.2, 1e-9)
expect limited(point(6, 8), 5) == point(3, 4) and limited(point(3, 4), 9) == point(3, 4)
expect nearest_on_line(point(5, 7), origin, point(10, 0)) == point(5, 0)
expect nearest_on_line(point(15, 7), origin, point(10, 0)) == point(10, 0)
