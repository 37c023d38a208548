import ./froglet { Doing, Flight, Perch }
import ./plane { point }

fn jostle_from(doing: Doing) -> Point {
  jostle_of([Froglet { place: origin }, Froglet { place: point(16, 0), doing }], 0)
}

test "only a neighbor that's afloat jostles a froglet" {
  expect jostle_from(:floating) == point(-35, 0)
  expect jostle_from(:flying(Flight { from: origin, to: origin, seat: none })) == origin
  expect jostle_from(:aboard(Perch { seat: 0, level: 0 })) == origin
}

// Whoever boarded in this step took the level that it was flying to.
pub fn expect_smooth_landings(before: Crowd, after: Crowd) {
  for index, froglet in after.froglets {
    if before.froglets[index].doing is :flying(flight) and froglet.doing is :aboard(perch) {
      expect flight.level == perch.level
    }
  }
}
