import ./froglet { Doing, Perch }
import ./plane { point }

fn jostle_from(doing: Doing) -> Point {
  jostle_of([Froglet { place: origin }, Froglet { place: point(16, 0), doing }], 0)
}

test "only a neighbor that's afloat jostles a froglet" {
  expect jostle_from(:floating) == point(-35, 0)
  expect jostle_from(:flying(Flight { from: origin, to: origin })) == origin
  expect jostle_from(:aboard(Perch { seat: 0, level: 0 })) == origin
}
