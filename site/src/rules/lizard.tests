import ../helpers/games { straight_on }
import ../helpers/ponds { water_grid }
import ./levels { Level }
import ./plane { origin, point }

const oval = Pond { half_width: 500, half_height: 300 }

// Returns the footfalls. It stops early if the lizard comes back to the bank.
fn run(edit lizard: Lizard, controls: Controls, tenths: Int) -> List<Footfall> {
  var footfalls = List<Footfall>()
  for _ in 0..tenths * 6 {
    was_ashore = lizard.gait is :ashore
    if lizard.step(oval, controls, 1.0 / 60.0) is some(footfall) { footfalls.push(footfall) }
    if lizard.gait is :ashore and not was_ashore { break }
  }

  footfalls
}

test "a dash goes from bank to bank, on one foot and then the other" {
  var lizard = Lizard(oval, pi)
  footfalls = run(edit lizard, straight_on, 50)
  expect lizard.gait is :ashore and lizard.place.x > 500.0
  expect footfalls.size == 25
  for index, footfall in footfalls {
    expect footfall.place.y.is_near(if index % 2 == 0 { -7.0 } else { 7.0 }, 0.01)
  }
}

test "a lizard that slows down sinks, and paddles to the nearest bank with just three footfalls" {
  var lizard = Lizard(oval, pi)
  _ = run(edit lizard, straight_on, 4)
  _ = run(edit lizard, Controls {}, 5)
  expect lizard.is_dunked()
  expect run(edit lizard, straight_on, 20).size == 3
  expect lizard.gait is :ashore and distance(lizard.place, point(-516, 0)) < 1.0
}

test "a lizard survives a short stumble" {
  var lizard = Lizard(oval, pi)
  for controls in [straight_on, Controls {}, straight_on] { _ = run(edit lizard, controls, 3) }
  expect lizard.gait is :sprinting and lizard.speed == sprint_speed
}

test "a lizard can't circle for ever, and gets its breath back on the bank" {
  var lizard = Lizard(oval, pi)
  circling = Controls { is_sprinting: true, steering: :toward(origin) }
  _ = run(edit lizard, circling, 139)
  expect lizard.gait is :sprinting
  _ = run(edit lizard, circling, 7)
  expect lizard.is_dunked()
  _ = run(edit lizard, circling, 30)
  expect lizard.gait is :ashore and lizard.breath == 1.0
}

test "between dashes, the lizard walks round the bank to a spot on land, and stays dry" {
  var lizard = Lizard(oval, pi)
  _ = run(edit lizard, Controls { steering: :toward(point(0, 100)) }, 10)
  expect distance(lizard.place, point(-516, 0)) < 1.0
  to_land = Controls { is_sprinting: each(false, true), steering: :toward(point(0, 400)) }
  expect run(edit lizard, to_land, 20).is_empty()
  expect distance(lizard.place, point(0, 316)) < 1.0
}

test "a press that's still held at the far bank doesn't start another dash" {
  var lizard = Lizard(oval, pi)
  _ = run(edit lizard, straight_on, 50)
  expect run(edit lizard, straight_on, 5).is_empty()
  _ = run(edit lizard, Controls {}, 1)
  expect not run(edit lizard, straight_on, 5).is_empty()
}

test "a press that's made again after a stumble doesn't start another dash at the far bank" {
  var lizard = Lizard(oval, pi)
  for controls in [straight_on, Controls {}] { _ = run(edit lizard, controls, 3) }
  _ = run(edit lizard, straight_on, 50)
  expect lizard.gait is :ashore and run(edit lizard, straight_on, 5).is_empty()
}

// Sets off, and returns whether the first foot comes down on the water.
fn starts_with_splash(take lizard: Lizard, pond: Pond, steering: Steering, seconds: F64) -> Bool {
  loop {
    if lizard.step(pond, Controls { is_sprinting: true, steering }, seconds) is some(footfall) {
      return pond.is_water(footfall.place)
    }

    if lizard.gait is not :sprinting { return false }
  }
}

test "a dash that's aimed past a headland starts with a splash" {
  pond = Level.clover.pond()
  expect starts_with_splash(Lizard(pond, pi / 12.0), pond, :toward(point(440, -160)), 0.02)
}

test "every dash starts with a splash, from anywhere on any bank, however it's steered" {
  set_time_limit(2m)
  (pond, seconds) = (each(Level.all).pond(), each(0.02, 1.0 / 144.0))
  by_keys: List<Steering> = [:turn(-1), :turn(0), :turn(1)]
  steerings = by_keys + water_grid(pond, 60).map(target => Steering.toward(target))
  for degrees in 0..360 by 3 {
    for stride_side in Side.all {
      lizard = Lizard { ..Lizard(pond, F64(degrees) * pi / 180.0), stride_side }
      expect steerings.filter(steering => not starts_with_splash(lizard, pond, steering, seconds))
        == []
    }
  }
}

test "a foot that's due just as the lizard sinks doesn't come down" {
  var lizard = Lizard { place: origin, heading: 0, gait: :sprinting, speed: 121, stride: 0.99 }
  expect lizard.step(oval, Controls {}, 0.02) is none
  expect lizard.is_dunked()
}

test "from anywhere on any pond, a dunked lizard takes the short way ashore, in under 3 seconds" {
  set_time_limit(2m)
  (pond, seconds) = (each(Level.all).pond(), each(0.02, 1.0 / 144.0))
  bank = List.filled_by(720, step => pond.bank_at(tau * F64(step) / 720.0))
  for place in water_grid(pond, 10) {
    var lizard = Lizard { place, heading: place.x, gait: :sprinting, speed: sinking_speed }
    _ = lizard.step(pond, Controls {}, seconds)
    expect lizard.is_dunked() == pond.is_water(lizard.place)

    var to_bank = F64.infinity(), paddled = 0.0
    for spot in bank { to_bank = min(to_bank, distance(spot, lizard.place)) }
    struggling = Controls { is_sprinting: true, steering: :toward(origin) }
    while lizard.is_dunked() {
      from = lizard.place
      footfall = lizard.step(pond, struggling, seconds)
      paddled += seconds
      is_slap_due = [0.15, 0.3, 0.45].any(due => paddled - seconds < due - 1e-6 <= paddled)
      expect (footfall is not none) == (is_slap_due and lizard.is_dunked())
      expect paddled < 3.0 and distance(from, lizard.place) < 136.0 * seconds
    }

    expect lizard.gait is :ashore and -17.0 < pond.room_at(lizard.place) <= 0.0
    expect paddled * 135.0 < to_bank + 40.0  // The landings are up the bank, and about 50 apart.
  }
}

test "after its first stride, the lizard can turn onto the bank" {
  var lizard = Lizard(oval, pi)
  _ = run(edit lizard, straight_on, 2)
  while lizard.gait is :sprinting {
    before = lizard.heading
    _ = lizard.step(oval, Controls { is_sprinting: true, steering: :turn(1) }, 0.02)
    expect (lizard.heading - before).is_near(0.086, 1e-9)
  }

  expect lizard.gait is :ashore
}
