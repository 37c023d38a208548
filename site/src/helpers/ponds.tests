// Ponds, spots and things to put in them, for tests that need no whole game.
import ../rules/caiman { Caiman }
import ../rules/froglet { Froglet }
import ../rules/plane { Point, point }
import ../rules/pond { Pond, Slot }
import ../rules/ripples { Ring, ring_at }

// Spots on the water, `spacing` apart.
pub fn water_grid(pond: Pond, spacing: Int) -> List<Point> {
  var grid = List<Point>()
  for column in -640 / spacing..=640 / spacing {
    for row in -440 / spacing..=440 / spacing {
      grid.push(point(F64(column * spacing), F64(row * spacing)))
    }
  }

  grid.filter(place => pond.is_water(place))
}

// It's so wide that nobody near the middle minds the bank, or can reach `far_sleeper`.
pub fn lake_with(pads: [Point]) -> Pond { Pond { half_width: 1500, half_height: 1500, pads } }

pub const far_sleeper = Caiman { center: point(0, -1000), angle: 0 }

// Froglets in the first `count` slots of a pad.
pub fn sitters_on(pond: Pond, pad: Int, count: Int) -> List<Froglet> {
  List.filled_by(count, number => {
    slot = Slot { pad, number }
    Froglet { place: pond.place_of(slot), doing: :on_pad(slot) }
  })
}

// The rings of a hairpin that was run northward past (x, y).
pub fn hairpin_at(x: F64, y: F64) -> List<Ring> {
  [ring_at(x - 70.0, y, 70, heading: point(0, -1)), ring_at(x + 30.0, y, 30, heading: point(0, 1))]
}
