// A pond is an oval whose bank swells in and out in smooth lobes. So it has no corners, and there's
// open water in a straight line from anywhere in it to the middle.
import math { tau }
import ./plane { Point, angle_of, direction, distance, point }

// How close to the bank the middle of a froglet can be.
pub const bank_margin = 14.0

pub const pad_radius = 45.0

// How close to a lily pad's middle a swimmer's can be. At this, not even a toe is over the rim.
pub const pad_berth = pad_radius + 18.0

// A pad has this many slots, each of which is a place for one froglet to sit.
pub const slot_count = 6
pub type SlotNumber = Int where 0 <= it < slot_count
pub data Slot { pad: Int, number: SlotNumber }

// The bank swells `count` times on the way round, by `depth` of the oval's size.
pub data Lobes { count: F64, depth: F64, phase: F64 = 0.0 }

// `pads` has the middle of each lily pad. Elsewhere, a pad is known by its position in this list.
pub data Pond { half_width: F64, half_height: F64, lobes: List<Lobes> = [], pads: List<Point> = [] }

// The spot on the bank at a bearing, which runs once round the pond as an angle does.
pub fn Pond.bank_at(self, bearing: F64) -> Point {
  swell = 1.0 + @lobes.sum(lobes => lobes.depth * (lobes.count * bearing + lobes.phase).cos())
  point(@half_width * bearing.cos(), @half_height * bearing.sin()) * swell
}

// The bearing of the bank that's straight out from the middle through `place`.
pub fn Pond.bearing_of(self, place: Point) -> F64 {
  angle_of(point(place.x / @half_width, place.y / @half_height))
}

// How far it is from `place` straight out to the bank. It's negative on land.
pub fn Pond.room_at(self, place: Point) -> F64 {
  @bank_at(@bearing_of(place)).length() - place.length()
}

pub fn Pond.is_water(self, place: Point) -> Bool { @room_at(place) > 0.0 }

// Whether a froglet at `place` is in the pond, and clear of the bank.
pub fn Pond.holds(self, place: Point) -> Bool { @room_at(place) >= bank_margin }

// Where a froglet ends up if it's sent from one place to another. It slides along the bank.
pub fn Pond.keep_in(self, from: Point, to: Point) -> Point {
  claim if @holds(from) { @holds(result) }
  claim if @holds(to) { identical(result, to) }

  if @holds(to) { return to }
  bank = @bank_at(@bearing_of(to))
  beside_bank = bank - bank.normalize_or_zero() * (bank_margin + 0.01)
  if @holds(beside_bank) { beside_bank } else { from }
}

// Where a froglet comes down if it's thrown from one place at another. It falls short of the bank.
pub fn Pond.furthest_toward(self, from: Point, to: Point) -> Point {
  claim if @holds(from) { @holds(result) }

  if @holds(to) { return to }
  for hundredths in reverse 1..100 {
    place = from.mix(to, F64(hundredths) / 100.0)
    if @holds(place) { return place }
  }

  from
}

// The pad that's under `place`.
pub fn Pond.pad_at(self, place: Point) -> Int? {
  claim if result is some(pad) {
    0 <= pad < @pads.size and distance(@pads[pad], place) <= 45.0
  } else {
    every middle in @pads { not (distance(middle, place) <= 45.0) }
  }

  @pads.find_where(middle => distance(middle, place) <= pad_radius)
}

pub fn Pond.place_of(self, slot: Slot) -> Point {
  @pads[slot.pad] + direction(tau * F64(slot.number) / F64(slot_count)) * 28.0
}

pub fn Pond.is_clear_of_pads(self, place: Point) -> Bool {
  @pads.all(middle => distance(middle, place) >= pad_berth)
}

// Where a swimmer ends up if it's sent from one place to another. It slides round a pad's rim.
pub fn Pond.keep_off_pads(self, from: Point, to: Point) -> Point {
  claim if @is_clear_of_pads(from) { @is_clear_of_pads(result) }
  claim if @is_clear_of_pads(to) { identical(result, to) }
  claim if @holds(from) and @holds(to) { @holds(result) }

  middle = @pads.first_where(pad => not (distance(pad, to) >= pad_berth)) else return to
  outward = (to - middle).normalize() else (from - middle).normalize_or_zero()
  beside_pad = middle + outward * (pad_berth + 0.01)
  if @holds(beside_pad) and @is_clear_of_pads(beside_pad) { beside_pad } else { from }
}
