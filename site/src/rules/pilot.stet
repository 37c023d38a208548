// Leads the lizard along a route, as a player's pointer would. It has only the player's controls.
import ./lizard { Controls, Lizard }
import ./plane { Point, distance, point }

// How far the pointer stays ahead of the lizard.
const lead = 62.0

// One good dash on the first pond: a loop round the crowd, a hairpin, and back to the bank.
pub const lesson_route = rounded([
  point(-550, 75), point(-400, -60), point(-230, -135), point(-60, -125), point(50, 0),
  point(45, 160), point(-70, 265), point(-250, 265), point(-375, 175), point(-320, 45),
  point(-130, -35), point(-60, -20), point(-30, 60), point(-65, 120), point(-345, 240),
  point(-620, 380),
])

pub data Pilot { route: List<Point>, reached: Int = 0 }

pub fn Pilot.pointer(self) -> Point { @route[@reached] }

pub fn Pilot.steer(edit self, lizard: Lizard) -> Controls {
  while @reached < @route.size - 1 and distance(@pointer(), lizard.place) < lead { @reached += 1 }
  Controls { is_sprinting: true, steering: :toward(@pointer()) }
}

// Cuts a route's corners until it's a curve.
fn rounded(corners: [Point]) -> List<Point> {
  var route: List<Point> = corners
  for _ in 0..4 {
    var cut: List<Point> = [route[0]]
    for index in 1..route.size {
      for share in [0.25, 0.75] { cut.push(route[index - 1].mix(route[index], share)) }
    }

    route = cut + [route[route.size - 1]]
  }

  route
}
