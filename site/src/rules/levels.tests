import math { tau }
import ./caiman { seat_count }
import ./plane { distance, nearest_on_line }

// The gap from a pad's rim to the caiman and his red circle. Each part is a stretch of his spine
// and how far he's painted from it: the swaying tail, the legs, the head, and then the circle.
fn gap_to_caiman(middle: Point, caiman: Caiman) -> F64 {
  parts = [(-250.0, -115.0, 30.0), (-115.0, 70.0, 86.0), (70.0, 200.0, 40.0), (196.0, 196.0, 78.0)]
  var gap = F64.infinity()
  for (from, to, reach) in parts {
    nearest = nearest_on_line(middle, caiman.spot(from, 0), caiman.spot(to, 0))
    gap = min(gap, distance(middle, nearest) - reach - 45.0)
  }

  gap
}

test "each pond has two to four pads, 60 clear of all else however he turns" {
  level = each(Level.all)
  (pond, caiman) = (level.pond(), level.caiman())
  expect 2 <= pond.pads.size <= 4
  for at, middle in pond.pads {
    expect pond.is_water(middle)
    expect pond.pads[..at].all(other => distance(other, middle) >= 45.0 + 60.0 + 45.0)
    for step in 0..720 {
      angle = tau * F64(step) / 720.0
      expect distance(pond.bank_at(angle), middle) >= 45.0 + 60.0
      turned = if caiman.spin == 0.0 { caiman } else { Caiman { ..caiman, angle } }
      expect gap_to_caiman(middle, turned) >= 60.0
    }
  }
}

test "every froglet starts afloat, and clear of the pads" {
  level = each(Level.all)
  for froglet in level.opening().froglets {
    expect froglet.is_floating() and level.pond().is_clear_of_pads(froglet.place)
  }
}

test "the seats are numbered from his tail" {
  caiman = each(Level.all).caiman()
  gaps = List.filled_by(seat_count, seat => distance(caiman.seat(seat), caiman.spot(-250, 0)))
  for seat in 1..seat_count { expect gaps[seat - 1] < gaps[seat] }
}

test "every seat is in the pond, however the caiman has turned" {
  (level, seat) = (each(Level.all), each(0..seat_count))
  for degrees in 0..360 {
    caiman = Caiman { ..level.caiman(), angle: F64(degrees) * pi / 180.0 }
    expect level.pond().holds(caiman.seat(seat))
  }
}
