// The rings that spread from footfalls, and what they do to whatever floats under them.
import ./plane { Point, distance, limited, origin }

const spreading_speed = 88.0
const first_radius = 6.0
const last_radius = 160.0

// A ring is a band, which reaches this far on each side of its radius.
pub const half_width = 8.0

// Both are speeds. Rings outrun what they push, so each one nudges a froglet and leaves it behind.
const nudge_speed = 52.0
pub const fastest_push = 72.0

// Two rings meet head-on if they're going more than 135° apart. This is the cosine of that.
const head_on_cosine = -0.707

const shortest_toss = 30.0
const longest_toss = 300.0

// One of the lizard's feet. `sign` is which way that is along y, when the lizard faces along x.
pub table Side | sign: F64 {
  left         | -1.0
  right        | 1.0
}

pub fn Side.other(self) -> Side {
  if self == :left { :right } else { :left }
}

// `heading` is a unit arrow, the way that the lizard was facing. `slapping_side` says which foot it
// was, if the lizard had sunk.
pub data Footfall { place: Point, heading: Point, slapping_side: Side? = none }

// A slap is one of a sinking's three footfalls. Any other is a stride.
pub fn Footfall.is_slap(self) -> Bool { @slapping_side is not none }

pub data Ring { footfall: Footfall, age: F64 = 0.0 }

pub fn Ring.radius(self) -> F64 { first_radius + spreading_speed * @age }

// This falls from nearly 1 at the footfall to 0 when the ring is spent.
pub fn Ring.strength(self) -> F64 {
  spread = @radius() / last_radius
  1.0 - spread * spread
}

pub fn Ring.is_spent(self) -> Bool { @radius() >= last_radius }

// A ring spreads at a steady pace, and lasts for a second and three quarters.
pub proof fn spreads_until_spent(ring: Ring, seconds: F64) {
  require 0.0 <= ring.age <= 2.0, 0.0 <= seconds <= 1.0

  spec later = Ring { ..ring, age: ring.age + seconds }
  claim (later.radius() - ring.radius() - 88.0 * seconds).abs() <= 1e-9
  claim if later.age <= 1.749 { not later.is_spent() }
  claim if later.age >= 1.751 { later.is_spent() }
}

pub fn Ring.covers(self, place: Point) -> Bool {
  (distance(place, @footfall.place) - @radius()).abs() <= half_width
}

fn Ring.outward_at(self, place: Point) -> Point { (place - @footfall.place).normalize_or_zero() }

// The velocity that the rings give to something at `place`.
pub fn push_at(rings: [Ring], place: Point) -> Point {
  claim if not rings.any(ring => ring.covers(place)) { result == origin }
  claim identical(result, limited(sum_of_pushes(rings, place), fastest_push))

  var push = origin
  for ring in rings {
    if ring.covers(place) {
      push += ring.outward_at(place) * (nudge_speed * ring.strength())
    }
  }

  limited(push, fastest_push)
}

// Each ring whose band is over `place` pushes it straight away from that ring's footfall.
pub spec fn sum_of_pushes(rings: [Ring], place: Point) -> Point {
  ring = rings.last() else return origin
  others = sum_of_pushes(rings[..rings.size - 1], place)
  away = place - ring.footfall.place
  if (away.length() - ring.radius()).abs() <= half_width {
    others + away.normalize_or_zero() * (nudge_speed * ring.strength())
  } else {
    others
  }
}

fn meet_head_on(first: Ring, second: Ring, place: Point) -> Bool {
  first.covers(place)
    and second.covers(place)
    and first.outward_at(place).dot(second.outward_at(place)) < head_on_cosine
}

pub spec fn have_meeting_at(rings: [Ring], place: Point) -> Bool {
  any first in 0..rings.size {
    any second in first + 1..rings.size { meet_head_on(rings[first], rings[second], place) }
  }
}

// How far, and which way, the rings throw a froglet at `place`. They're listed oldest first.
pub fn toss_at(rings: [Ring], place: Point) -> Point? {
  claim (result is not none) == have_meeting_at(rings, place)

  for first, older in rings {
    if not older.covers(place) { continue }
    for second in reverse first + 1..rings.size {
      if meet_head_on(older, rings[second], place) { return toss_between(older, rings[second]) }
    }
  }

  none
}

// Forward is the way that the lizard was going before it turned back. A toss is long if the lizard
// has turned right round and both rings are fresh, so a hairpin throws, and a wide loop only pops.
fn toss_between(older: Ring, newer: Ring) -> Point {
  (before, after) = (older.footfall.heading, newer.footfall.heading)
  turn = (1.0 - before.dot(after)) / 2.0
  power = (4.5 * turn * older.strength() * newer.strength()).clamp(0, 1)
  forward = (before * 3.0 - after).normalize_or_zero()
  forward * (shortest_toss + (longest_toss - shortest_toss) * power)
}
