import math { pi }
import ./plane { origin }

const peanut = Pond { half_width: 400, half_height: 300, lobes: [Lobes { count: 2, depth: 0.25 }] }

test "lobes swell the bank and pinch it" {
  expect distance(peanut.bank_at(0), point(500, 0)) < 0.001
  expect distance(peanut.bank_at(pi / 2.0), point(0, 225)) < 0.001
  expect peanut.room_at(point(0, -200)).is_near(25, 0.001)
  expect peanut.is_water(origin) and not peanut.is_water(point(0, 226))
}

test "a froglet that's sent onto land stops beside the bank" (x: i16, y: i16) {
  target = point(F64(x), F64(y))
  stop = peanut.keep_in(origin, target)
  expect peanut.holds(stop)
  expect stop == target or peanut.room_at(stop).is_near(bank_margin, 0.1)
}

test "a move to nowhere leaves a froglet where it was" {
  expect peanut.keep_in(point(5, 5), point(F64.nan(), 0)) == point(5, 5)
}

test "a swimmer that's sent onto a pad stops just beside it" (x: i8, y: i8) {
  (pond, target) = (Pond { ..peanut, pads: [point(-300, 0), origin] }, point(F64(x), F64(y)))
  stop = pond.keep_off_pads(point(0, 150), target)
  expect distance(stop, target).is_near(max(63.0 - target.length(), 0.0), 0.02)
  expect stop.length() >= 63.0
}

test "a swimmer that's sent to a pad's very middle stops on the side that it came from" {
  stop = Pond { ..peanut, pads: [origin] }.keep_off_pads(point(0, 150), origin)
  expect distance(stop, point(0, 63)) < 0.02
}
