// The ponds, in the order that they're played.
import math { pi }
import ./caiman { Caiman }
import ./froglet { Froglet }
import ./plane { Point, direction, point }
import ./pond { Lobes, Pond }

// How the caiman takes it, once everyone's aboard.
pub type Face = deadpan | astonished | cross | sly | smitten

pub table Level | title: Str       | dozens: Int | face: Face {
  soap_dish     | "The Soap Dish"  | 2           | :deadpan
  jelly_bean    | "The Jelly Bean" | 3           | :astonished
  peanut        | "The Peanut"     | 3           | :cross
  clover        | "The Clover"     | 4           | :sly
  lazy_susan    | "The Lazy Susan" | 5           | :smitten
}

pub fn Level.next(self) -> Level? { Level.all.get(Int(self) + 1) }

pub fn Level.pond(self) -> Pond { Pond { ..@basin(), pads: @pads() } }

// The lily pads lie where tosses tend to fall short or wide. The lesson uses the very first.
fn Level.pads(self) -> List<Point> {
  match self {
    :soap_dish => [point(0, 215), point(-230, -200)]
    :jelly_bean => [point(-385, -20), point(-135, 90), point(370, -30)]
    :peanut => [point(-230, -190), point(200, 175), point(410, -55)]
    :clover => [point(-190, -170), point(365, 45), point(-260, 215), point(190, 170)]
    :lazy_susan => [point(-368, -120), point(368, -120), point(-368, 120), point(368, 120)]
  }
}

fn Level.basin(self) -> Pond {
  match self {
    :soap_dish => oval(580, 350, [Lobes { count: 4, depth: -0.06 }])
    :jelly_bean => oval(505, 350, [
      Lobes { count: 2, depth: 0.09 },
      Lobes { count: 3, depth: 0.1, phase: -pi / 2.0 },
      Lobes { count: 4, depth: -0.05 },
    ])
    :peanut => oval(495, 385, [Lobes { count: 2, depth: 0.2 }, Lobes { count: 4, depth: -0.08 }])
    :clover => oval(555, 345, [Lobes { count: 4, depth: -0.15 }])
    :lazy_susan => oval(545, 345, [Lobes { count: 10, depth: 0.035 }])
  }
}

fn oval(half_width: F64, half_height: F64, lobes: [Lobes]) -> Pond {
  Pond { half_width, half_height, lobes }
}

pub fn Level.caiman(self) -> Caiman {
  match self {
    :soap_dish => Caiman { center: point(150, -95), angle: 0.55, stagger: 8 }
    :jelly_bean => Caiman { center: point(10, -130), angle: pi }
    :peanut => Caiman { center: point(0, 0), angle: -0.2 }
    :clover => Caiman { center: point(20, -10), angle: pi - 0.3 }
    :lazy_susan => Caiman { center: point(0, 0), angle: 0, spin: 0.08 }
  }
}

// Where on the bank the lizard starts.
pub fn Level.bearing(self) -> F64 { pi * 0.93 }

// The middle of each patch of froglets.
fn Level.patches(self) -> List<Point> {
  match self {
    :soap_dish => [point(-150, 65)]
    :jelly_bean => [point(-290, 90), point(290, 90)]
    :peanut => [point(-320, -70), point(330, 90)]
    :clover => [point(-310, -150), point(310, -150), point(-370, 160), point(310, 150)]
    :lazy_susan => [
      point(-330, 0), point(-130, -170), point(-130, 170), point(190, -170), point(190, 170),
    ]
  }
}

// Within a patch, froglets are spread out like the seeds of a sunflower.
pub fn Level.froglet_places(self) -> List<Point> {
  patches = @patches()
  spacing = 12.0 + 15.0 / F64(patches.size)
  List.filled_by(@dozens * 12, index => {
    seed = F64(index / patches.size) + 0.5
    patches[index % patches.size] + direction(seed * 2.4) * (seed.sqrt() * spacing)
  })
}

// The caiman and the froglets as a game begins.
pub data Opening { caiman: Caiman, froglets: List<Froglet> }

pub fn Level.opening(self) -> Opening {
  Opening { caiman: @caiman(), froglets: @froglet_places().map(place => Froglet { place }) }
}
