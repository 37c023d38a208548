import math { tau }
import ../helpers/ponds { far_sleeper, hairpin_at, lake_with, sitters_on, water_grid }
import ./levels { Level }
import ./plane { point }

const oval = Pond { half_width: 540, half_height: 330 }
const sleeper = Caiman { center: origin, angle: 0 }
const no_towers: Towers = [0; seat_count]

// The rings last for one step, and then the water is calm for ten seconds.
fn after(
  start: Froglet,
  rings: [Ring],
  caiman: Caiman = sleeper,
  towers: Towers = no_towers,
) -> Froglet {
  var froglet = start, stacked = copy towers
  froglet.step(oval, sleeper, rings, none, [], origin, edit stacked, 0.02)
  for _ in 0..500 {
    froglet.step(oval, caiman, [], none, [], origin, edit stacked, 0.02)
  }

  froglet
}

test "in calm, open water a froglet stays where it is" {
  expect after(Froglet { place: point(-200, 150) }, []).place == point(-200, 150)
}

test "tossed at the caiman, a froglet lands on top of the lowest tower in reach" {
  froglet = after(Froglet { place: point(5, 200) }, hairpin_at(5, 200), towers: [6, 6, 6, 6, 2, 6])
  expect froglet.doing is :aboard(Perch { seat: 4, level: 2, .. })
  expect froglet.place == sleeper.seat(4)
}

test "tossed wide, a froglet comes down in the water" {
  froglet = after(Froglet { place: point(-300, 150) }, hairpin_at(-300, 150))
  expect froglet.is_floating() and distance(froglet.place, point(-300, -150)) < 0.01
}

test "tossed at the land, a froglet comes down in the pond and swims clear of the bank" {
  froglet = after(Froglet { place: point(0, -200) }, hairpin_at(0, -200))
  expect froglet.is_floating() and oval.room_at(froglet.place).is_near(lane_width, 1)
}

test "if the caiman sinks while a froglet is in the air, it ends up afloat" {
  sunk = Caiman { ..sleeper, mood: :diving(1) }
  expect after(Froglet { place: point(5, 200) }, hairpin_at(5, 200), caiman: sunk).is_floating()
}

test "a froglet swims out from the snout, and from over the caiman" {
  froglet = after(Froglet { place: each(sleeper.snout(), sleeper.center, point(150, 9)) }, [])
  expect distance(froglet.place, sleeper.snout()) > earshot + 40.0
  expect not sleeper.has_body_at(froglet.place)
}

test "a froglet makes for no seat that's behind it, or on a caiman that's about to dive" {
  (from, north) = (point(5, 75), point(0, -300))
  glaring = Caiman { ..sleeper, mood: :glaring(0) }
  expect plan_flight(from, north, oval, sleeper, no_towers, []).goal is :seat(_)
  expect plan_flight(from, -north, oval, sleeper, no_towers, []).goal is :water
  expect plan_flight(from, north, oval, glaring, no_towers, []).goal is :water
}

test "a froglet flies to where a turning caiman's seat is going to be" {
  var caiman = Caiman { ..sleeper, spin: 0.08 }
  flight = plan_flight(point(-80, 200), point(0, -300), oval, caiman, no_towers, [])
  for _ in 0..115 { caiman.step(0.01) }
  expect flight.goal is :seat(seat) and distance(flight.to, caiman.seat(seat)) < 0.01
}

test "tossed at a slanting bank, a froglet still flies the way that it was tossed" {
  var flier = Froglet { place: point(-400, -100) }, towers = copy no_towers
  flier.step(oval, sleeper, hairpin_at(-400, -100), none, [], origin, edit towers, 0.02)
  while flier.is_flying() {
    flier.step(oval, sleeper, [], none, [], origin, edit towers, 0.02)
  }

  expect flier.place.x.is_near(-400, 0.01) and flier.place.y < -190.0
}

// Short, middling and long tosses, every 15°.
fn all_tosses() -> List<Point> {
  [30.0, 150.0, 300.0].flat_map(
    length => List.filled_by(24, step => direction(tau * F64(step) / 24.0) * length)
  )
}

test "any toss goes forward to a seat or a pad, or else straight on until it's spent or ashore" {
  set_time_limit(2m)
  level = each(Level.all)
  pond = level.pond()
  for from in water_grid(pond, 20).filter(place => pond.holds(place)) {
    if not pond.is_clear_of_pads(from) { continue }
    for toss in all_tosses() {
      flight = plan_flight(from, toss, pond, level.caiman(), no_towers, [])
      if flight.goal is :seat(_) {
        expect (flight.to - from).dot(toss) > 0.0
      } else if flight.goal is :pad(slot) {
        middle = pond.pads[slot.pad]
        expect (middle - from).dot(toss) > 0.0 and distance(flight.to, middle) < 30.0
      } else if not pond.is_clear_of_pads(from + toss) {
        // The shortest toss reaches 60.8, so it can graze a pad that's out of its reach.
        expect pond.is_clear_of_pads(flight.to) and distance(flight.to, from + toss) < 2.3
      } else {
        expect distance(flight.to, nearest_on_line(flight.to, from, from + toss)) < 0.01
        expect pond.holds(flight.to)
        expect flight.to == from + toss or pond.room_at(flight.to) < 20.0
      }
    }
  }
}

// Tosses a froglet northward from (x, y), and returns it as it lands. The caiman's time passes too.
fn tossed_from(x: F64, y: F64, edit caiman: Caiman, seconds: F64) -> Froglet {
  var froglet = Froglet { place: point(x, y) }, towers = copy no_towers
  froglet.step(oval, caiman, hairpin_at(x, y), none, [], origin, edit towers, seconds)
  while froglet.is_flying() {
    caiman.step(seconds)
    froglet.step(oval, caiman, [], none, [], origin, edit towers, seconds)
  }

  froglet
}

test "tossed at a caiman who's coming up, a froglet stays on his back" {
  var caiman = Caiman { ..sleeper, mood: :diving(3) }
  froglet = tossed_from(5, 300, edit caiman, 0.02)
  expect caiman.is_asleep() and caiman.has_body_at(froglet.place)
  expect froglet.is_aboard()
}

test "whenever in his waking a froglet is tossed, it boards just if he's asleep as it comes down" {
  seconds = each(0.02, 1.0 / 60.0, 1.0 / 144.0)
  var caiman = Caiman { ..sleeper, spin: each(0.0, 0.08), mood: :glaring(0) }
  for _ in 0..(5.0 / seconds).to_int_clamped() {
    var later = copy caiman
    froglet = tossed_from(5, 300, edit later, seconds)
    expect froglet.is_aboard() == later.is_asleep()
    caiman.step(seconds)
  }
}

// This toss is 200 long, so it reaches 122 from its line.
fn tossed_east(pads: [Point], caiman: Caiman = far_sleeper, crowd: [Froglet] = []) -> Flight {
  plan_flight(origin, point(200, 0), lake_with(pads), caiman, no_towers, crowd)
}

test "a toss takes a pad whose middle is in reach" {
  middle = point(100, each(115.0, -115.0, 121.0, 0.0))
  flight = tossed_east([middle])
  expect flight.goal is :pad(Slot { pad: 0, .. }) and distance(flight.to, middle) < 30.0
}

test "a toss passes a pad whose middle is out of reach or behind it" {
  middle = each(point(100, 130), point(100, -123), point(-10, 80), point(323, 0))
  expect tossed_east([middle]) == Flight { from: origin, to: point(200, 0) }
}

test "a toss takes a seat at full stretch before a pad that's dead ahead, unless he's diving" {
  // He points away, so only the seat by his tail is in reach.
  south = Caiman { center: origin, angle: tau / 4.0 }
  caiman = Caiman { ..south, center: point(100, 115) - south.seat(0) }
  expect tossed_east([point(200, 0)], caiman: caiman).goal == :seat(0)
  expect tossed_east([point(200, 0)], caiman: Caiman { ..caiman, mood: :diving(0) }).goal is :pad(_)
}

test "of the pads that have room, a toss takes the one nearest its line" {
  pads = [point(20, 100), point(190, -60), point(190, 110)]
  (sitting, pad) = each((0, 1), (5, 1), (6, 0))
  flight = tossed_east(pads, crowd: sitters_on(lake_with(pads), 1, sitting))
  expect flight.goal is :pad(slot) and slot.pad == pad
}

test "a flung sitter takes the lowest tower, counting those on their way, and then the hindmost" {
  riders = [0, 0, 1, 3, 4, 5].map(seat => Froglet {
    place: origin,
    doing: :aboard(Perch { seat: Seat(seat), level: 0 }),
  })

  flier = Froglet {
    place: origin,
    doing: :flying(Flight { from: origin, to: origin, goal: :seat(2) }),
  }

  expect lowest_tower([]) == 0 and lowest_tower(riders) == 2 and lowest_tower(riders + [flier]) == 1
}

test "with every pad full, a toss that would end on one ends just beside it" {
  set_time_limit(2m)
  pond = each(Level.all).pond()
  sunk = Caiman { ..sleeper, mood: :diving(0) }
  var crowd = List<Froglet>(), diverted = 0
  for pad in 0..pond.pads.size { crowd.append(sitters_on(pond, pad, 6)) }
  for from in water_grid(pond, 40) {
    if not pond.holds(from) or not pond.is_clear_of_pads(from) { continue }
    for toss in all_tosses() {
      flight = plan_flight(from, toss, pond, sunk, no_towers, crowd)
      with_no_pads = pond.furthest_toward(from, from + toss)
      expect flight.goal is :water and pond.holds(flight.to)
      if pond.pads.first_where(middle => distance(middle, with_no_pads) < 63.0) is some(middle) {
        expect 63.0 <= distance(flight.to, middle) < 63.1
        diverted += 1
      } else {
        expect flight.to == with_no_pads
      }
    }
  }

  expect diverted > 100
}
