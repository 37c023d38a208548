// Checks the lily pads on the page.
import math { tau }
import test_tabs { BrowserTab, TestColor, wait }
import ../helpers/games { loaded_opening }
import ../helpers/mouse_player { dash_at, make_move, moves_to_load_a_pad }
import ../helpers/pixels { color_on_pond, colors_on_pond, skins, white }
import ../helpers/setups { FixedSetup }
import ../helpers/tabs {
  advice, canvas, large_screen, open_game, open_page, pick_pond, point_at, score,
}
import ../picture/camera { Camera }
import ../rules/caiman { Caiman }
import ../rules/game { Game }
import ../rules/levels { Level, Opening }
import ../rules/plane { Point, direction, distance, point }
import ../setup { Setup }

with test_tabs

// A leaf's greens and its edge all have far less blue than a tile, even one in shadow.
fn is_leaf(color: TestColor) -> Bool { color.b < 110 }

fn spots_round(middle: Point, radius: F64) -> List<Point> {
  List.filled_by(24, step => middle + direction(tau * F64(step) / 24.0) * radius)
}

fn colors_round(tab: BrowserTab, middle: Point, radius: F64) -> List<TestColor> {
  colors_on_pond(tab, spots_round(middle, radius))
}

fn expect_rim_within_three(tab: BrowserTab, middle: Point) {
  expect colors_round(tab, middle, 42).all(is_leaf)
  expect not colors_round(tab, middle, 48).any(is_leaf)
}

test "every pad is painted darker than the tiles, just where a foot would stamp it" {
  set_time_limit(2m)
  level = each(Level.all)
  tab = open_page(size: large_screen)
  pick_pond(tab, level)
  wait(100ms)
  for middle in level.pond().pads { expect_rim_within_three(tab, middle) }
}

const pads = Level.soap_dish.pond().pads

test "on any screen, each of six sitters shows its own face"
    with Setup = FixedSetup { opening: loaded_opening(:soap_dish, [0; 6], sitting: [6]) } {
  set_time_limit(2m)
  camera = Camera { size: each(point(1280, 800), point(568, 320), point(375, 553)) }
  tab = open_page(size: camera.size, pixel_ratio: 2.0)
  pick_pond(tab, :soap_dish)
  wait(100ms)
  for index, sitter in loaded_opening(:soap_dish, [0; 6], sitting: [6]).froglets {
    pixel = camera.to_screen(sitter.place + camera.up() * 2.0)
    expect tab.color_at(canvas, pixel.x, pixel.y) == skins[index % 5]
  }
}

fn loaded_as_he_dives() -> Opening {
  caiman = Caiman { ..Level.soap_dish.caiman(), mood: :diving(2.5) }
  Opening { ..loaded_opening(:soap_dish, [0; 6], sitting: [1]), caiman }
}

test "only a loaded pad shows a footprint, and only while he's asleep"
    with Setup = FixedSetup { opening: loaded_as_he_dives() } {
  tab = open_page(size: large_screen)
  pick_pond(tab, :soap_dish)
  wait(200ms)
  expect is_leaf(color_on_pond(tab, pads[0]))
  wait(700ms)
  expect color_on_pond(tab, pads[0]) == white and is_leaf(color_on_pond(tab, pads[1]))
}

test "rings aren't painted on a pad" {
  tab = open_game(size: large_screen)
  calm = [10.0, 25.0, 40.0].map(radius => colors_round(tab, pads[1], radius))
  game = dash_at(tab, point(0, -200), 52)
  expect game.stamps.is_empty()
  expect spots_round(pads[1], 25).count(spot => game.rings.any(ring => ring.covers(spot))) > 6
  expect [10.0, 25.0, 40.0].map(radius => colors_round(tab, pads[1], radius)) == calm
}

test "a stamp makes a pad bounce, and it then settles" {
  set_time_limit(2m)
  tab = open_game(size: large_screen)
  calm = colors_round(tab, pads[1], 25)
  game = dash_at(tab, point(-130, -280), 44)
  expect game.stamps.size > 0 and distance(game.lizard.place, pads[1]) > 125.0
  expect colors_round(tab, pads[1], 25) != calm
  expect_rim_within_three(tab, pads[1])
  wait(1s)
  expect colors_round(tab, pads[1], 25) == calm
}

fn shows_footprint(tab: BrowserTab, middle: Point) -> Bool {
  color_on_pond(tab, middle + point(0, 3)) == white
}

test "a last sitter waits through the lesson, and a stamp wins the pond"
    with Setup = FixedSetup {
      opening: loaded_opening(:soap_dish, [4, 4, 4, 4, 4, 3], sitting: [1]),
    } {
  set_time_limit(2m)
  tab = open_page()
  pick_pond(tab, :soap_dish)
  for _ in 0..2 {
    wait(3s)
    expect score(tab) == ["23 / 24", "0:00.0"] and not tab.is_visible("Next pond")
    expect advice(tab).ends_with("to stamp it!") and shows_footprint(tab, pads[0])
    tab.click("Show me how")
    wait(500ms)
    expect not shows_footprint(tab, pads[0])
    tab.click("My turn")
  }

  // The pad's rim is 530 away, which takes 2.1 seconds, and a flight takes 1.15.
  point_at(tab, pads[0])
  tab.pointer_down()
  wait(3200ms)
  expect score(tab)[0] == "23 / 24"
  wait(400ms)
  expect score(tab)[0] == "24 / 24" and advice(tab) == "Everyone’s aboard!"
}

test "the mouse loads a pad, and starting again empties it" {
  set_time_limit(2m)
  tab = open_game()
  var game = Game(:soap_dish)
  for target in moves_to_load_a_pad() { make_move(tab, edit game, target) }
  tab.pointer_up()
  expect shows_footprint(tab, pads[0])
  tab.click("Start this pond again")
  wait(100ms)
  expect score(tab) == ["0 / 24", "0:00.0"] and not shows_footprint(tab, pads[0])
}
