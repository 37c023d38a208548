// Checks that the pond, the caiman and the red circle are painted where the rules have them.
import test_tabs { BrowserTab, wait }
import ../helpers/games { after_footfall }
import ../helpers/pixels { caiman_hide, color_on_pond, yellow }
import ../helpers/tabs { large_screen, open_game, open_page, pick_pond }
import ../rules/caiman { Caiman }
import ../rules/game { Game }
import ../rules/levels { Level }
import ../rules/plane { point }

with test_tabs

test "the pond is tiled in mint and pink" {
  tab = open_game(size: large_screen)
  (mint, pink) = (color_on_pond(tab, point(200, 200)), color_on_pond(tab, point(200, 140)))
  expect mint.g > mint.b > mint.r
  expect pink.r > pink.b > pink.g
}

test "the caiman and the froglets are drawn where the rules have them" {
  tab = open_game(size: large_screen)
  back = color_on_pond(tab, Level.soap_dish.caiman().center)
  expect back.b < 100 and back.g > back.r

  // Every fifth froglet is yellow.
  for index in 0..24 by 5 {
    forehead = Level.soap_dish.froglet_places()[index] + point(0, -3)
    expect color_on_pond(tab, forehead) == yellow
  }
}

test "the red circle is as wide as the caiman's hearing" {
  tab = open_game(size: large_screen)
  snout = Level.soap_dish.caiman().snout()
  (inside, outside) =
    (color_on_pond(tab, snout + point(72, 0)), color_on_pond(tab, snout + point(80, 0)))
  expect inside.r > inside.g and outside.r < outside.g
}

// His back runs from the crease at his hips to the front of his eyes.
const hips = -112
const eyes = 128

const neck = 90

// How far out from his spine the outline is. On his head, that's where the water begins. Elsewhere
// a leg may be in the way, so this goes by his hide, which ends about 2 short of it.
fn outline_at(tab: BrowserTab, caiman: Caiman, x: Int, side: Int) -> Int {
  for y in reverse 0..50 {
    color = color_on_pond(tab, caiman.spot(F64(x), F64(y * side)))
    if x > neck and color.b < 100 and color.r < 150 { return y }
    if color == caiman_hide { return y + 2 }
  }

  panic("he isn't painted there")
}

test "a foot splashes everywhere but on his painted back, to within 3 units" {
  set_time_limit(2m)
  game = Game(each(Level.soap_dish, Level.jelly_bean))
  tab = open_page(size: large_screen)
  pick_pond(tab, game.level)
  wait(100ms)

  var wrong = List<(Int, Int)>()
  for x in -260..=280 by 2 {
    if (x - hips).abs() < 3 or (x - eyes).abs() < 3 { continue }
    for side in [-1, 1] {
      outline = if hips < x < eyes { outline_at(tab, game.caiman, x, side) } else { -3 }
      for y in 0..=90 {
        splashes = after_footfall(game, F64(x), F64(y * side)).rings.size == 1
        if (y - outline).abs() >= 3 and splashes != (y > outline) { wrong.push((x, y * side)) }
      }
    }
  }

  expect wrong == []
}
