// Drops of water in the air. They make no rings, since only a footfall may do that.
import math { tau }
import ../happenings { Happening }
import ../rules/plane { Point, direction }
import ./brush { Brush, speckle }

const gravity = 900.0

// `leap` is how fast it left the water, upward.
data Drop { start: Point, velocity: Point, leap: F64, size: F64, age: F64 = 0.0 }

fn Drop.height(self) -> F64 { (@leap - gravity * @age / 2.0) * @age }

pub type Spray { drops: List<Drop> = [], seed: Int = 0 }

pub fn Spray.new() -> Spray { Spray {} }

pub fn Spray.add(edit self, happening: Happening) {
  match happening {
    :splash(place) => @scatter(place, 6, 150)
    :pop(place) => @scatter(place, 7, 380)
    :plop(place) => @scatter(place, 6, 190)
    :dunk(place) => @scatter(place, 44, 380)
    :settle | :stamp | :fling | :board(_) | :wake => return
  }
}

fn Spray.scatter(edit self, place: Point, count: Int, leap: F64) {
  for _ in 0..count {
    @seed += 4
    @drops.push(Drop {
      start: place,
      velocity: direction(tau * speckle(@seed)) * (20.0 + 60.0 * speckle(@seed + 1)),
      leap: leap * (0.5 + 0.5 * speckle(@seed + 2)),
      size: 1.6 + 2.2 * speckle(@seed + 3),
    })
  }
}

pub fn Spray.step(edit self, seconds: F64) {
  for edit drop in @drops { drop.age += seconds }
  @drops.retain(drop => drop.height() >= 0.0)
}

pub fn Spray.paint(self, brush: Brush) {
  for drop in @drops {
    place = drop.start + drop.velocity * drop.age + brush.camera.up() * drop.height()
    brush.oval(place.x, place.y, drop.size, drop.size, "#f2fffc")
  }
}

test "every drop falls back within a second" {
  var spray = Spray()
  spray.add(:dunk(direction(0)))
  spray.step(0.1)
  expect spray.drops.size == 44
  spray.step(0.9)
  expect spray.drops.is_empty()
}
