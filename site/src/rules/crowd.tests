import ../helpers/ponds { hairpin_at }
import ./froglet { Doing, Perch }
import ./plane { point }

fn jostle_from(doing: Doing) -> Point {
  jostle_of([Froglet { place: origin }, Froglet { place: point(16, 0), doing }], 0)
}

test "only a neighbor that's afloat jostles a froglet" {
  expect jostle_from(:floating) == point(-35, 0)
  expect jostle_from(:flying(Flight { from: origin, to: origin })) == origin
  expect jostle_from(:aboard(Perch { seat: 0, level: 0 })) == origin
}

// Whoever boarded in this step took the level that it was flying to.
pub fn expect_smooth_landings(before: Crowd, after: Crowd) {
  for index, froglet in after.froglets {
    if before.froglets[index].is_flying() and froglet.doing is :aboard(perch) {
      expect before.landing_level(index) == perch.level
    }
  }
}

type Pause = Int where 0 <= it <= 40
data Pop { froglet: u8, wakes_caiman: Bool, pause: Pause }
type Pops = List<Pop> where it.size <= 40

fn expect_smooth_volleys(pops: [Pop], can_wake: Bool) {
  pond = Pond { half_width: 540, half_height: 330 }
  var crowd = Crowd(pond, List.filled_by(12, index => Froglet {
    place: point(22.0 * F64(index) - 150.0, 200),
  }))

  var caiman = Caiman { center: origin, angle: 0 }, rings = List<Ring>()
  for at, pop in pops {
    place = crowd.froglets[pop.froglet % 12].place
    rings.append(hairpin_at(place.x, place.y))
    if can_wake and pop.wakes_caiman { _ = caiman.hear(caiman.snout()) }

    // With no pause, the next one is tossed in the same step. After the last, they all come down.
    for _ in 0..(if at == pops.size - 1 { 60 } else { pop.pause }) {
      before = crowd
      caiman.step(0.02)
      crowd.step(caiman, rings, none, 0.02)
      rings.clear()
      expect_smooth_landings(before, crowd)
    }
  }
}

test "however tosses and dives overlap, each froglet flies to the level that it takes" (
  pops: Pops,
) {
  expect_smooth_volleys(pops, can_wake: each(false, true))
}

test "so does one that follows a froglet who just missed the surfacing caiman" {
  pops = [(0, 40), (0, 40), (0, 40), (0, 25), (5, 2), (4, 0)].map(((froglet, pause)) => Pop {
    froglet: u8(froglet),
    wakes_caiman: true,
    pause,
  })

  expect_smooth_volleys(pops, can_wake: true)
}
