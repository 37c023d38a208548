// Checks that the last close-up shows the caiman's face and every tower, clear of the panels.
import math { tau }
import test_tabs { BoundingBox, BrowserTab, TestColor, css, wait }
import ../helpers/games { loaded_game, loaded_opening, seats_for }
import ../helpers/panels { box_round, fault_at, windows }
import ../helpers/pixels { caiman_eyelid, caiman_hide, skins }
import ../helpers/setups { InstantWin }
import ../helpers/tabs { canvas, open_page, pick_pond }
import ../picture/camera { Camera }
import ../picture/finale { finale_camera }
import ../picture/froglet_art { rise_of }
import ../rules/game { Game }
import ../rules/levels { Level, Opening }
import ../rules/plane { Point, distance, point }
import ../setup { Setup }

with test_tabs

test "on a sideways phone, the victory leaves his snout clear"
    with Setup = InstantWin { seats: seats_for([4; 6]) } {
  (size, caiman) = (point(667, 375), Level.soap_dish.caiman())
  tab = open_page(size: size)
  pick_pond(tab, :soap_dish)
  wait(3s)
  snout = box_round(finale_camera(size, loaded_game(:soap_dish, [4; 6]), 3), caiman.snout(), 20)
  expect not tab.bounding_box(css(".victory")).overlaps(snout)
}

// Where a froglet that's aboard is drawn.
fn middle_of(game: Game, index: Int, camera: Camera, wave: F64) -> Point {
  froglet = game.crowd.froglets[index]
  :aboard(perch) = froglet.doing else panic("the pond is won")
  froglet.place + rise_of(perch, game.caiman, camera, wave)
}

// His open eyes and his snout, and each froglet at both ends of its wobble, once the camera
// settles.
fn sights_in(game: Game, size: Point) -> List<BoundingBox> {
  camera = finale_camera(size, game, 1.4)
  head = [point(116, -20), point(116, 20), point(150, -8), point(150, 8), point(188, 0)]
  var sights = head.map(spot => box_round(camera, game.caiman.spot(spot.x, spot.y), 27))
  for index in 0..game.crowd.froglets.size {
    for wave in [-1.0, 1.0] {
      sights.push(box_round(camera, middle_of(game, index, camera, wave), 17))
    }
  }

  sights
}

// A third of the froglets are in one tower, and the others have the rest between them.
fn towers_on(level: Level) -> List<Int> {
  others = level.dozens * 8 / 5
  List.filled_by(6, seat => if seat == 2 { level.dozens * 12 - 5 * others } else { others })
}

expect towers_on(:lazy_susan) == [8, 8, 20, 8, 8, 8]

type OneTallTower {}

OneTallTower is Setup {
  fn opening_of(self, level: Level) -> Opening { loaded_opening(level, towers_on(level)) }
}

// Looks across the middle of `box` for a color.
fn shows(tab: BrowserTab, box: BoundingBox, color: TestColor) -> Bool {
  List
    .filled_by(40, at => box.x + box.width * F64(at) / 40.0)
    .any(x => tab.color_at(canvas, x, box.y + box.height / 2.0) == color)
}

test "three seconds after any win, his face and each tower's top are painted in the clear"
    with Setup = OneTallTower {} {
  set_time_limit(4m)
  level = each(Level.all)
  tab = open_page()
  tab.set_frame_rate(10)
  pick_pond(tab, level)
  wait(3s)
  for frame, size in [point(667, 375), point(568, 320), point(375, 553), point(1280, 800)] {
    game =
      loaded_game(level, towers_on(level), turn: level.caiman().spin * (3.1 + 0.1 * F64(frame)))
    expect fault_at(tab, size, sights_in(game, size)) is none

    tab.resize(size.x.to_int_clamped(), size.y.to_int_clamped(), pixel_ratio: 2.0)
    wait(100ms)
    camera = finale_camera(size, game, 3)
    eyes = [game.caiman.spot(116, -20), game.caiman.spot(116, 20)]
    for eye in eyes { expect shows(tab, box_round(camera, eye, 22), caiman_eyelid) }
    expect shows(tab, box_round(camera, game.caiman.spot(200, 0), 20), caiman_hide)

    var top = -1
    for height in towers_on(level) {
      top += height
      forehead = middle_of(game, top, camera, 0) + camera.up() * 2.0

      // When he points up the screen, a tower can end behind an eye, which nothing may cover.
      if eyes.any(eye => distance(eye, forehead) < 23.0) { continue }
      expect shows(tab, box_round(camera, forehead, 10.0 + 1.5 * F64(height)), skins[top % 5])
    }

    // However the camera has moved, the garden fills the window.
    for corner in [point(1, 1), size - point(2, 2)] {
      expect tab.color_at(canvas, corner.x, corner.y).a == 255
    }
  }
}

// Even towers, and then everyone on each seat in turn, whichever way the caiman has drifted.
fn extreme_wins(level: Level) -> List<Game> {
  var wins = List<Game>()
  for twelfth in 0..(if level.caiman().spin == 0.0 { 1 } else { 12 }) {
    turn = tau * F64(twelfth) / 12.0
    wins.push(loaded_game(level, [level.dozens * 2; 6], turn: turn))
    for tallest in 0..6 {
      towers = List.filled_by(6, seat => if seat == tallest { level.dozens * 12 } else { 0 })
      wins.push(loaded_game(level, towers, turn: turn))
    }
  }

  wins
}

test "in any window, any win's face and towers are clear of the panels, and no panels overlap"
    with Setup = OneTallTower {} {
  set_time_limit(4m)

  // These have the longest remark and the most lines, and a touch screen has the largest buttons.
  tab = open_page(has_touch_screen: true)
  tab.set_frame_rate(10)
  pick_pond(tab, each(Level.jelly_bean, Level.lazy_susan))
  wait(3s)
  wins = Level.all.flat_map(extreme_wins)
  faults =
    windows.filter_map(size => fault_at(tab, size, wins.flat_map(game => sights_in(game, size))))
  expect faults == []
}
