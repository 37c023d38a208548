// All the froglets in one pond.
import ./caiman { Caiman, Seat, seat_count }
import ./froglet {
  Flight, Froglet, Towers, has_drifted, has_kept_course, has_kept_off_pads, has_waited_for_stamp,
  is_lowest_tower,
}
import ./plane { Point, direction, limited, origin }
import ./pond { Pond }
import ./ripples { Ring, have_meeting_at, push_at }

const elbow_room = 21.0
const fastest_jostle = 80.0

// Other files can't write these fields.
pub type Crowd { pub readonly pond: Pond, pub readonly froglets: List<Froglet> }
  // No froglet is ever outside the pond.
  claim every froglet in @froglets { @pond.holds(froglet.place) }
  claim are_stacked(@froglets)
  // A pad has six slots, so it never holds more than six, counting those on their way.
  claim have_own_slots(@froglets)

pub fn have_own_slots(froglets: [Froglet]) -> Bool {
  every first, froglet in froglets {
    every second, other in froglets {
      first == second or froglet.slot() is none or froglet.slot() != other.slot()
    }
  }
}

// Whether each tower has just one froglet at each level below its height, and none at any other.
pub spec fn are_stacked(froglets: [Froglet]) -> Bool {
  every seat in 0..seat_count {
    every level: Int {
      count_at(froglets, seat, level) == Int(0 <= level < height_of(froglets, seat))
    }
  }
}

spec fn height_of(froglets: [Froglet], seat: Int) -> Int {
  froglets.count(froglet => froglet.doing is :aboard(perch) and perch.seat == seat)
}

spec fn count_at(froglets: [Froglet], seat: Int, level: Int) -> Int {
  froglets.count(froglet => froglet.sits_at(seat, level))
}

// So no froglet shares its place in a tower, or sits on thin air.
pub proof fn towers_are_sound(crowd: Crowd, index: Int, seat: Seat, level: Int) {
  require 0 <= index < crowd.froglets.size, crowd.froglets[index].sits_at(seat, level)

  claim every other, froglet in crowd.froglets {
    other == index or not froglet.sits_at(seat, level)
  }

  claim level == 0 or any froglet in crowd.froglets { froglet.sits_at(seat, level - 1) }

  froglets = crowd.froglets
  prove count_at(froglets, seat, level) >= 1
  prove level == 0 or count_at(froglets, seat, level - 1) == 1
}

pub fn Crowd.new(pond: Pond, froglets: [Froglet]) -> Crowd {
  require froglets.all(froglet => pond.holds(froglet.place) and not froglet.is_aboard())
  require have_own_slots(froglets)
  claim result.froglets.size == froglets.size

  Crowd { pond, froglets }
}

pub fn Crowd.count_aboard(self) -> Int { @froglets.count(froglet => froglet.is_aboard()) }

pub fn Crowd.count_sitting(self, pad: Int) -> Int {
  @froglets.count(froglet => froglet.doing is :on_pad(slot) and slot.pad == pad)
}

// The level that a froglet is flying to, or 0 if it's bound for no tower. Flights all last as long,
// so it lands on top of those that set out before it.
pub fn Crowd.landing_level(self, index: Int) -> Int {
  :flying(Flight { goal: :seat(seat), seconds, .. }) = @froglets[index].doing else return 0
  var level = towers_of(@froglets)[seat]
  for other_index, other in @froglets {
    :flying(flight) = other.doing else continue
    is_ahead = flight.seconds > seconds or (flight.seconds == seconds and other_index < index)
    if is_ahead and flight.goal == :seat(seat) { level += 1 }
  }

  level
}

pub fn Crowd.step(edit self, caiman: Caiman, rings: [Ring], stamped_pad: Int?, seconds: F64) {
  claim @froglets.size == old @froglets.size and identical(@pond, old @pond)
  claim every index in 0..@froglets.size {
    can_follow((old @froglets)[index], @froglets[index], @pond, caiman, rings, stamped_pad, seconds)
  }

  claim @has_drifted_since(old self, caiman, rings, seconds)
  claim @has_flung_evenly_since(old self)

  var towers = towers_of(@froglets)
  for index in 0..@froglets.size {
    invariant if caiman.is_afloat() {
      are_stacked(@froglets)
        and every seat in 0..seat_count { towers[seat] == height_of(@froglets, seat) }
    }

    jostle = jostle_of(@froglets, index)
    var froglet = @froglets[index]
    froglet.step(@pond, caiman, rings, stamped_pad, @froglets, jostle, edit towers, seconds)
    @froglets[index] = froglet
  }
}

// What one step may do to a froglet.
pub spec fn can_follow(
  before: Froglet,
  after: Froglet,
  pond: Pond,
  caiman: Caiman,
  rings: [Ring],
  stamped_pad: Int?,
  seconds: F64,
) -> Bool {
  if not has_kept_course(before, after, pond) { return false }
  if pond.is_clear_of_pads(before.place) and not has_kept_off_pads(before, after, pond) {
    return false
  }

  match before.doing {
    :floating if have_meeting_at(rings, before.place) => after.is_flying()
    :floating => after.is_floating()
    :on_pad(_) => has_waited_for_stamp(before, after, caiman, stamped_pad)
    :flying(flight) => after.has_flown(flight, caiman, seconds)
    :aboard(perch) if caiman.is_afloat() => after.rides_at(perch, pond, caiman)
    :aboard(_) => after.is_floating()
  }
}

// Whether each froglet that stayed afloat got the rings' push at its own place, and no other. They
// move in turn, so each is jostled by the earlier ones from where those have got to.
pub spec fn Crowd.has_drifted_since(
  self,
  before: Crowd,
  caiman: Caiman,
  rings: [Ring],
  seconds: F64,
) -> Bool {
  every index, froglet in before.froglets {
    if froglet.is_floating() and @froglets[index].is_floating() {
      push = push_at(rings, froglet.place)
      jostle = jostle_of(@froglets[..index] + before.froglets[index..], index)
      has_drifted(froglet, @froglets[index], @pond, caiman, push, jostle, seconds)
    }
  }
}

// Whether each sitter that was flung took the lowest tower, counting those flung before it.
pub spec fn Crowd.has_flung_evenly_since(self, before: Crowd) -> Bool {
  every index, froglet in before.froglets {
    if froglet.is_on_pad() and @froglets[index].seat() is some(seat) {
      is_lowest_tower(seat, @froglets[..index] + before.froglets[index..])
    }
  }
}

fn towers_of(froglets: [Froglet]) -> Towers {
  claim every seat in 0..seat_count { result[seat] == height_of(froglets, seat) }

  var towers = [0; seat_count]
  for froglet in froglets {
    if froglet.doing is :aboard(perch) { towers[perch.seat] += 1 }
  }

  towers
}

// Floating froglets shoulder each other aside, so that a gathered crowd can still be counted.
fn jostle_of(froglets: [Froglet], index: Int) -> Point {
  require 0 <= index < froglets.size
  claim never panics

  place = froglets[index].place
  var jostle = origin
  for other_index, other in froglets {
    away = place - other.place
    if away.length_squared() >= elbow_room * elbow_room { continue }
    if other_index == index or not other.is_floating() { continue }
    jostle += (away.normalize() else direction(F64(index))) * (elbow_room - away.length()) * 7.0
  }

  limited(jostle, fastest_jostle)
}
