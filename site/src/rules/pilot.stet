// Leads the lizard along a route, as a player's pointer would. It has only the player's controls.
import ./lizard { Controls, Lizard }
import ./plane { Point, distance, point }

// How far the pointer stays ahead of the lizard.
const lead = 62.0

// One good dash on the first pond: a loop round the crowd, a hairpin, and back to the bank.
pub const lesson_route = rounded([
  point(-550, 75), point(-400, -60), point(-230, -135), point(-60, -105), point(55, 5),
  point(50, 135), point(-75, 240), point(-225, 270), point(-385, 200), point(-355, 75),
  point(-130, -45), point(-80, -15), point(-25, 25), point(-50, 120), point(-345, 240),
  point(-620, 380),
])

// From where that dash ends, over the pad that has caught its misses, and out at the nearest bank.
pub const stamping_route = rounded([
  point(-360, 250), point(-160, 205), point(-50, 170), point(25, 200), point(15, 290),
  point(0, 420),
])

pub data Pilot { route: List<Point>, reached: Int = 0 }

pub fn Pilot.pointer(self) -> Point { @route[@reached] }

pub fn Pilot.steer(edit self, lizard: Lizard) -> Controls {
  while @reached < @route.size - 1 and distance(@pointer(), lizard.place) < lead { @reached += 1 }
  Controls { is_sprinting: true, steering: :toward(@pointer()) }
}

// Cuts a route's corners until it's a curve.
pub fn rounded(corners: [Point]) -> List<Point> {
  var route: List<Point> = corners
  for _ in 0..4 {
    var cut: List<Point> = [route[0]]
    for index in 1..route.size {
      for share in [0.25, 0.75] { cut.push(route[index - 1].mix(route[index], share)) }
    }

    route = cut + [route[route.size - 1]]
  }

  route
}
