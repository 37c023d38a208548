import math { tau }
import ../rules/levels { Level }
import ../rules/lizard { Lizard }
import ../rules/plane { distance }

const screens = [point(1280, 720), point(390, 800), point(844, 390), point(900, 900)]

test "a pixel leads back to the spot that's drawn there" {
  camera = Camera { size: each(screens), focus: point(40, -9), zoom: 1.5 }
  expect distance(camera.to_pond(camera.to_screen(point(123, -45))), point(123, -45)) < 0.001
}

test "up is up on every screen" {
  camera = Camera { size: each(screens) }
  rise = camera.to_screen(camera.up()) - camera.to_screen(origin)
  expect distance(rise, point(0, -camera.scale())) < 0.001
}

test "the lizard is in view all the way round every pond" {
  (size, pond) = (each(screens), each(Level.all).pond())
  for step in 0..90 {
    pixel = Camera { size }.to_screen(Lizard(pond, tau * F64(step) / 90.0).place)
    expect 0.0 < pixel.x < size.x and 0.0 < pixel.y < size.y
  }
}

test "an overview shows all that its camera does, and is the usual one if that's enough" {
  size = each(screens)
  camera = Camera { size, focus: each(point(300, 0), point(-90, -500)), zoom: each(0.3, 1.0, 1.75) }
  for corner in [origin, size] {
    pixel = camera.overview().to_screen(camera.to_pond(corner))
    expect 0.0 <= pixel.x <= size.x and 0.0 <= pixel.y <= size.y
  }

  expect Camera { size, zoom: each(1.0, 1.75) }.overview() == Camera { size }
}
