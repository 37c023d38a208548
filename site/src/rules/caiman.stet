// The caiman: where it lies, where froglets can sit on it, and what wakes it.
import ./plane { Point, direction, distance, nearest_on_line, point }

// A footfall this close to the snout wakes it.
pub const earshot = 76.0

// Its body reaches about this far on each side of its spine.
pub const girth = 40.0

// One side of its back as that's painted, from the hips to the front of the eyes.
const flank = [
  point(-112, 27), point(-90, 35), point(-64, 41), point(-36, 44), point(-7, 45), point(21, 44),
  point(46, 41), point(68, 37), point(84, 31), point(107, 36), point(122, 34), point(128, 32),
]

pub const seat_count = 6
pub type Seat = Int where 0 <= it < seat_count

const glare_seconds = 0.9
const dive_seconds = 3.2
const sinking_seconds = 0.7

// A waking mood holds how long it has lasted.
pub type Mood = asleep | glaring(seconds: F64) | diving(seconds: F64)

// `spin` is how fast it drifts round in its sleep, in radians a second. `stagger` slides its two
// rows of seats opposite ways along its back, for when it lies at a slant that would line them up.
pub data Caiman {
  center: Point,
  angle: F64,
  spin: F64 = 0.0,
  stagger: F64 = 0.0,
  mood: Mood = :asleep,
}

// Turns a spot on the caiman into one on the pond. On the caiman, x runs from tail to snout.
pub fn Caiman.spot(self, x: F64, y: F64) -> Point {
  @center + point(x, y).rotate(direction(@angle))
}

pub fn Caiman.snout(self) -> Point { @spot(196, 0) }

// The seats zigzag along its back.
pub fn Caiman.seat(self, seat: Seat) -> Point {
  side = if seat % 2 == 0 { -1.0 } else { 1.0 }
  @spot(F64(seat) * 29.0 - 82.0 + @stagger * side, 13.0 * side)
}

pub fn Caiman.nearest_on_spine(self, place: Point) -> Point {
  nearest_on_line(place, @spot(-110, 0), @spot(120, 0))
}

// The snout, the tail and the legs lie awash, so they don't count.
pub fn Caiman.has_body_at(self, place: Point) -> Bool {
  spot = (place - @center).rotate(direction(-@angle))
  for at in 1..flank.size {
    (from, to) = (flank[at - 1], flank[at])
    if from.x <= spot.x <= to.x {
      return @is_afloat() and spot.y.abs() < from.mix(to, (spot.x - from.x) / (to.x - from.x)).y
    }
  }

  false
}

pub fn Caiman.is_asleep(self) -> Bool { @mood is :asleep }
pub fn Caiman.is_afloat(self) -> Bool { @mood is not :diving(_) }

// This runs from 0 at the surface to 1 on the bottom.
pub fn Caiman.depth(self) -> F64 {
  :diving(seconds) = @mood else return 0
  (min(seconds, dive_seconds - seconds) / sinking_seconds).clamp(0, 1)
}

// Where it will have drifted to after a while.
pub fn Caiman.after(self, seconds: F64) -> Caiman {
  Caiman { ..self, angle: @angle + @spin * seconds }
}

// Whether it will be asleep after a while, if nothing more wakes it.
pub fn Caiman.is_asleep_after(self, seconds: F64) -> Bool {
  match @mood {
    :asleep => true
    :glaring(so_far) => so_far + seconds >= glare_seconds + dive_seconds
    :diving(so_far) => so_far + seconds >= dive_seconds
  }
}

pub fn Caiman.would_wake_at(self, splash: Point) -> Bool {
  @is_asleep() and distance(splash, @snout()) < earshot
}

// Returns whether the splash woke it.
pub fn Caiman.hear(edit self, splash: Point) -> Bool {
  claim result == (old @is_asleep() and distance(splash, old @snout()) < earshot)
  claim if result { @mood is :glaring(_) } else { identical(self, old self) }
  claim @has_body_at(splash) == old @has_body_at(splash)  // Waking doesn't move its back.

  wakes = @would_wake_at(splash)
  if wakes { @mood = :glaring(0) }
  wakes
}

pub fn Caiman.step(edit self, seconds: F64) {
  claim if old @is_asleep() { @is_asleep() }
  claim is_next_mood(old @mood, @mood, seconds)

  @angle += @spin * seconds
  @mood = match @mood {
    :asleep => :asleep
    :glaring(so_far) if so_far < glare_seconds => :glaring(so_far + seconds)
    :glaring(_) => :diving(0)
    :diving(so_far) if so_far < dive_seconds => :diving(so_far + seconds)
    :diving(_) => :asleep
  }
}

// A glare always ends in a dive, and a dive in sleep. Neither stalls or is cut short.
pub spec fn is_next_mood(before: Mood, after: Mood, seconds: F64) -> Bool {
  match (before, after) {
    (:asleep, :asleep) => true
    (:glaring(so_far), :glaring(now)) => so_far < glare_seconds and identical(now, so_far + seconds)
    (:glaring(so_far), :diving(now)) => not (so_far < glare_seconds) and now == 0.0
    (:diving(so_far), :diving(now)) => so_far < dive_seconds and identical(now, so_far + seconds)
    (:diving(so_far), :asleep) => not (so_far < dive_seconds)
    else => false
  }
}
