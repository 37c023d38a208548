// One froglet, which floats, flies, or sits on a lily pad or the caiman.
import ./caiman { Caiman, Seat, earshot, girth, seat_count }
import ./plane { Point, direction, distance, nearest_on_line, origin }
import ./pond { Pond, Slot, slot_count }
import ./ripples { Ring, have_meeting_at, push_at, toss_at }

pub const flight_seconds = 1.15

// A froglet in the air grabs a seat that passes within its reach. It can also swerve, by this share
// of the toss's length.
const reach = 50.0
const swerve = 0.36

// Froglets swim clear of the bank and the snout, so there's always room to run behind them.
pub const lane_width = 85.0
pub const snout_berth = earshot + 85.0
const flank_berth = girth + 30.0

// How quickly a floating froglet takes on the speed of the water, in shares a second.
const grip = 9.0

pub type Goal = water | seat(Seat) | pad(Slot)
pub data Flight { from: Point, to: Point, goal: Goal = :water, seconds: F64 = 0.0 }

// `level` counts the froglets underneath, and `seconds` is how long it has been there.
pub data Perch { seat: Seat, level: Int, seconds: F64 = 0.0 }

pub type Doing = floating | flying(Flight) | on_pad(Slot) | aboard(Perch)

// A flying froglet's place is that of its shadow.
pub data Froglet { place: Point, velocity: Point = origin, doing: Doing = :floating }

// How many froglets are stacked on each seat.
pub type Towers = [Int; seat_count]

pub fn Froglet.is_aboard(self) -> Bool { @doing is :aboard(_) }
pub fn Froglet.is_floating(self) -> Bool { @doing is :floating }
pub fn Froglet.is_flying(self) -> Bool { @doing is :flying(_) }
pub fn Froglet.is_on_pad(self) -> Bool { @doing is :on_pad(_) }

// The slot that it's sitting in, or on its way to.
pub fn Froglet.slot(self) -> Slot? {
  match @doing {
    :on_pad(slot) | :flying(Flight { goal: :pad(slot), .. }) => slot
    else => none
  }
}

// The seat that it's on, or on its way to.
pub fn Froglet.seat(self) -> Seat? {
  match @doing {
    :aboard(Perch { seat, .. }) | :flying(Flight { goal: :seat(seat), .. }) => seat
    else => none
  }
}

pub spec fn Froglet.sits_at(self, seat: Int, level: Int) -> Bool {
  @doing is :aboard(perch) and perch.seat == seat and perch.level == level
}

// Whether it has that seat and level, and has gone wherever the caiman has taken the seat.
pub spec fn Froglet.rides_at(self, perch: Perch, pond: Pond, caiman: Caiman) -> Bool {
  spot = caiman.seat(perch.seat)
  @sits_at(perch.seat, perch.level) and (identical(@place, spot) or not pond.holds(spot))
}

// A flight keeps its course until its time is up. It then ends at its goal, unless that has sunk.
pub spec fn Froglet.has_flown(self, flight: Flight, caiman: Caiman, seconds: F64) -> Bool {
  if flight.seconds < flight_seconds {
    identical(@doing, :flying(Flight { ..flight, seconds: flight.seconds + seconds }))
  } else if flight.goal is :seat(seat) and caiman.is_afloat() {
    @doing is :aboard(perch) and perch.seat == seat
  } else if flight.goal is :pad(slot) {
    @doing == :on_pad(slot)
  } else {
    @is_floating()
  }
}

// A sitter stays just as it is, until its pad is stamped while he's asleep. It then flies for a
// seat, to where that's going to be.
pub spec fn has_waited_for_stamp(
  before: Froglet,
  after: Froglet,
  caiman: Caiman,
  stamped_pad: Int?,
) -> Bool {
  :on_pad(slot) = before.doing else return true
  if stamped_pad == slot.pad and caiman.mood is :asleep {
    after.doing is :flying(flight)
      and flight.goal is :seat(seat)
      and identical(flight.to, caiman.after(flight_seconds).seat(seat))
  } else {
    identical(after, before)
  }
}

// A flight sets out from where the froglet was, and carries it evenly to its end. Only the bank can
// move it off that line. This isn't given the rings, so they can't.
pub spec fn has_kept_course(before: Froglet, after: Froglet, pond: Pond) -> Bool {
  match (before.doing, after.doing) {
    (:flying(_), :flying(flight)) => {
      along = min(flight.seconds / flight_seconds, 1.0)
      identical(after.place, pond.keep_in(before.place, flight.from.mix(flight.to, along)))
    }
    (_, :flying(flight)) => identical(flight.from, before.place)
      and flight.seconds == 0.0
      and identical(after.place, before.place)
    (:flying(_), _) => identical(after.place, before.place)
    else => true
  }
}

// `crowd` is all the froglets, and `jostle` is the velocity that its neighbors give it.
pub fn Froglet.step(
  edit self,
  pond: Pond,
  caiman: Caiman,
  rings: [Ring],
  stamped_pad: Int?,
  crowd: [Froglet],
  jostle: Point,
  edit towers: Towers,
  seconds: F64,
) {
  claim if pond.holds(old @place) { pond.holds(@place) }
  claim if old @is_floating() { @is_flying() == have_meeting_at(rings, old @place) }
  claim if old @is_floating() { @is_floating() or @is_flying() }
  claim has_waited_for_stamp(old self, self, caiman, stamped_pad)
  claim if (old @doing) is :aboard(perch) {
    if caiman.is_afloat() { @rides_at(perch, pond, caiman) } else { @is_floating() }
  }

  claim if (old @doing) is :flying(flight) { @has_flown(flight, caiman, seconds) }
  claim if pond.holds(old @place) { has_kept_course(old self, self, pond) }
  claim if not caiman.is_afloat() { not @is_aboard() }
  claim if old @is_floating() and @is_floating() {
    has_drifted(old self, self, pond, caiman, push_at(rings, old @place), jostle, seconds)
  }

  // No swimmer drifts onto a pad, and no toss at the water is aimed at one.
  claim if pond.is_clear_of_pads(old @place) { has_kept_off_pads(old self, self, pond) }

  // It takes only a slot that nobody has, and only the lowest tower if it's flung.
  claim if @slot() is some(slot) and @slot() != old @slot() { is_free(slot, crowd) }
  claim if old @is_on_pad() and @seat() is some(seat) { is_lowest_tower(seat, crowd) }

  // It boards at the top of a tower, and that's all that makes one taller.
  claim if @doing is :aboard(perch) and not old @is_aboard() {
    perch.level == (old towers)[perch.seat] and every seat in 0..seat_count {
      towers[seat] == (old towers)[seat] + Int(seat == perch.seat)
    }
  } else {
    towers == old towers
  }

  match @doing {
    :floating => {
      if toss_at(rings, @place) is some(toss) {
        @doing = :flying(plan_flight(@place, toss, pond, caiman, towers, crowd))
      } else {
        @drift(pond, push_at(rings, @place) + jostle + swimming_at(@place, pond, caiman), seconds)
      }
    }
    :flying(flight) if flight.seconds < flight_seconds => {
      @doing = :flying(Flight { ..flight, seconds: flight.seconds + seconds })
      along = min((flight.seconds + seconds) / flight_seconds, 1.0)
      @place = pond.keep_in(@place, flight.from.mix(flight.to, along))
    }
    :flying(flight) => @land(flight, caiman, edit towers)
    :on_pad(slot) => if stamped_pad == slot.pad and caiman.is_asleep() {
      seat = lowest_tower(crowd)
      to = caiman.after(flight_seconds).seat(seat)
      @doing = :flying(Flight { from: @place, to, goal: :seat(seat) })
    }
    :aboard(perch) if caiman.is_afloat() => {
      @doing = :aboard(Perch { ..perch, seconds: perch.seconds + seconds })
      @place = pond.keep_in(@place, caiman.seat(perch.seat))
    }
    :aboard(perch) => @float_off(perch)
  }
}

pub spec fn has_kept_off_pads(before: Froglet, after: Froglet, pond: Pond) -> Bool {
  match (before.doing, after.doing) {
    (:floating, :floating) => pond.is_clear_of_pads(after.place)
    (:floating, :flying(Flight { goal: :water, to, .. })) => pond.is_clear_of_pads(to)
    else => true
  }
}

pub spec fn is_free(slot: Slot, crowd: [Froglet]) -> Bool {
  every froglet in crowd { froglet.slot() != slot }
}

// Whether no tower is lower, counting those on their way, and none nearer his tail is as low.
pub spec fn is_lowest_tower(seat: Int, crowd: [Froglet]) -> Bool {
  every other in 0..seat_count {
    count_bound_for(seat, crowd) + Int(other < seat) <= count_bound_for(other, crowd)
  }
}

spec fn count_bound_for(seat: Int, crowd: [Froglet]) -> Int {
  crowd.count(froglet => froglet.seat() is some(own) and own == seat)
}

// Whether it moved just as a push from the rings, a jostle and its own swimming would move it.
// This isn't given the rings, so they can have no other say.
pub spec fn has_drifted(
  before: Froglet,
  after: Froglet,
  pond: Pond,
  caiman: Caiman,
  push: Point,
  jostle: Point,
  seconds: F64,
) -> Bool {
  current = push + jostle + swimming_at(before.place, pond, caiman)
  with_no_pads = pond.keep_in(before.place, before.place + after.velocity * seconds)
  identical(after.velocity, before.velocity.mix(current, min(grip * seconds, 1.0)))
    and identical(after.place, pond.keep_off_pads(before.place, with_no_pads))
}

fn Froglet.drift(edit self, pond: Pond, current: Point, seconds: F64) {
  @velocity = @velocity.mix(current, min(grip * seconds, 1.0))
  @place = pond.keep_off_pads(@place, pond.keep_in(@place, @place + @velocity * seconds))
}

fn swimming_at(place: Point, pond: Pond, caiman: Caiman) -> Point {
  from_bank = shy_away(-place, pond.room_at(place), lane_width, 150)
  from_snout = shy_away(place - caiman.snout(), distance(place, caiman.snout()), snout_berth, 130)
  spine = caiman.nearest_on_spine(place)
  urgency = if caiman.is_afloat() { 420.0 } else { 70.0 }
  from_bank + from_snout + shy_away(place - spine, distance(place, spine), flank_berth, urgency)
}

// A velocity that grows from nothing, at a gap of `berth`, to `top_speed` when there's no gap.
fn shy_away(away: Point, gap: F64, berth: F64, top_speed: F64) -> Point {
  // One that's exactly on top of what it fears still has to pick a way to go.
  (away.normalize() else direction(1)) * (top_speed * max(1.0 - gap / berth, 0.0))
}

// It takes a seat if it can, or else a pad, and otherwise comes down in the water.
fn plan_flight(
  from: Point,
  toss: Point,
  pond: Pond,
  caiman: Caiman,
  towers: Towers,
  crowd: [Froglet],
) -> Flight {
  if flight_to_seat(from, toss, caiman, towers) is some(flight) { return flight }
  if flight_to_pad(from, toss, pond, crowd) is some(flight) { return flight }
  Flight { from, to: pond.keep_off_pads(from, pond.furthest_toward(from, from + toss)) }
}

// How far a tossed froglet has to stretch from its line to get to `to`, if that's in reach.
fn stretch_to(to: Point, from: Point, toss: Point) -> F64? {
  stretch = distance(to, nearest_on_line(to, from, from + toss))
  is_in_reach = stretch < reach + swerve * toss.length() and (to - from).dot(toss) > 0.0
  if is_in_reach { stretch } else { none }
}

// It makes for the lowest tower in reach.
fn flight_to_seat(from: Point, toss: Point, caiman: Caiman, towers: Towers) -> Flight? {
  // A flight runs over by a step or two, so a close call is left for the landing to settle.
  if not caiman.is_asleep_after(flight_seconds + 0.05) { return none }

  target = caiman.after(flight_seconds)
  var best: Flight? = none, least_effort = F64.infinity()
  for seat in 0..seat_count {
    to = target.seat(seat)
    stretch = stretch_to(to, from, toss) else continue
    effort = stretch + 20.0 * F64(towers[seat])
    if effort < least_effort {
      best = Flight { from, to, goal: :seat(seat) }
      least_effort = effort
    }
  }

  best
}

// Of the pads in reach that have room, it makes for the one that's nearest its line.
fn flight_to_pad(from: Point, toss: Point, pond: Pond, crowd: [Froglet]) -> Flight? {
  claim if result is some(flight) { is_flight_to_free_slot(flight, from, pond, crowd) }

  var best: Flight? = none, least_stretch = F64.infinity()
  for pad, middle in pond.pads {
    invariant if best is some(flight) { is_flight_to_free_slot(flight, from, pond, crowd) }

    stretch = stretch_to(middle, from, toss) else continue
    slot = free_slot(pad, crowd) else continue
    if stretch < least_stretch {
      best = Flight { from, to: pond.place_of(slot), goal: :pad(slot) }
      least_stretch = stretch
    }
  }

  best
}

spec fn is_flight_to_free_slot(flight: Flight, from: Point, pond: Pond, crowd: [Froglet]) -> Bool {
  flight.goal is :pad(slot)
    and 0 <= slot.pad < pond.pads.size
    and is_free(slot, crowd)
    and identical(flight, Flight { from, to: pond.place_of(slot), goal: :pad(slot) })
}

fn free_slot(pad: Int, crowd: [Froglet]) -> Slot? {
  claim if result is some(slot) {
    slot.pad == pad and is_free(slot, crowd)
  } else {
    every number in 0..slot_count { not is_free(Slot { pad, number }, crowd) }
  }

  for number in 0..slot_count {
    slot = Slot { pad, number }
    if not crowd.any(froglet => froglet.slot() == slot) { return slot }
  }

  none
}

// This counts those on their way, and a tie goes to the seat nearest his tail.
fn lowest_tower(crowd: [Froglet]) -> Seat {
  claim is_lowest_tower(result, crowd)

  var lowest: Seat = 0, least_height = Int.max_value()
  for seat in 0..seat_count {
    height = crowd.count(froglet => froglet.seat() == seat)
    if height < least_height {
      lowest = seat
      least_height = height
    }
  }

  lowest
}

fn Froglet.land(edit self, flight: Flight, caiman: Caiman, edit towers: Towers) {
  @velocity = origin
  match flight.goal {
    :seat(seat) if caiman.is_afloat() => {
      @doing = :aboard(Perch { seat, level: towers[seat] })
      towers[seat] += 1
    }
    :pad(slot) => @doing = :on_pad(slot)
    :seat(_) | :water => @doing = :floating
  }
}

// Each one in a tower slides off in a direction of its own.
fn Froglet.float_off(edit self, perch: Perch) {
  @doing = :floating
  @velocity = direction(2.4 * F64(perch.level) + F64(perch.seat)) * 260.0
}
