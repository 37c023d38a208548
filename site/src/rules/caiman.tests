import math { pi }

const facing_down = Caiman { center: point(100, 0), angle: pi / 2.0 }

fn pass_tenths(edit caiman: Caiman, tenths: Int) {
  for _ in 0..tenths { caiman.step(0.1) }
}

test "only a splash near the snout wakes the caiman" {
  var caiman = facing_down
  expect not caiman.hear(point(100, -196)) and not caiman.hear(point(177, 196))
  expect caiman.hear(point(175, 196))
}

test "a woken caiman glares, sinks, and comes up asleep, however much more he's splashed" {
  var caiman = facing_down
  _ = caiman.hear(caiman.snout())
  pass_tenths(edit caiman, 5)
  expect caiman.is_afloat() and not caiman.is_asleep()
  pass_tenths(edit caiman, 20)
  expect not caiman.is_afloat() and caiman.depth() == 1.0
  expect not caiman.hear(caiman.snout()) and not caiman.has_body_at(caiman.center)
  pass_tenths(edit caiman, 20)
  expect caiman == facing_down
}

test "every seat is on the caiman's back" (seat: Seat) {
  expect facing_down.has_body_at(facing_down.seat(seat))
}
