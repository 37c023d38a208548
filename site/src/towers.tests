// Checks on the canvas that the towers don't hide each other.
import test_tabs { wait }
import ./helpers/pixels { skins }
import ./helpers/setups { InstantWin }
import ./helpers/tabs { canvas, open_page, pick_pond, score }
import ./picture/camera { Camera }
import ./rules/caiman { Seat }
import ./rules/levels { Level }
import ./rules/plane { point }
import ./setup { Setup }

with test_tabs

// The skins go round in fives, so in this order no tower has a skin that the next one has.
const seats: List<Seat> = List.filled_by(24, index => if index < 20 { index % 5 } else { 5 })

test "the Soap Dish's six towers of four show at least half of every face"
    with Setup = InstantWin { seats } {
  camera = Camera { size: point(1280, 800) }
  tab = open_page(size: camera.size)
  pick_pond(tab, :soap_dish)
  wait(100ms)
  expect score(tab)[0] == "24 / 24"

  var hidden = List<Int>()
  for index, seat in seats {
    level = seats[..index].count(earlier => earlier == seat)

    // A face is 20 wide, just under the eyes.
    face = Level.soap_dish.caiman().seat(seat) - point(0, 7.0 + 17.0 * F64(level))
    pixels = List.filled_by(41, at => camera.to_screen(face + point(F64(at - 20), 0)))
    showing = pixels.count(pixel => tab.color_at(canvas, pixel.x, pixel.y) == skins[index % 5])
    if showing < 10 { hidden.push(index) }
  }

  expect hidden == []
}
