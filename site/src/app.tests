import test_tabs { BrowserTab, TestColor, css, open_blank_tab, wait }
import ./rules/game { Game }
import ./rules/lizard { Controls }
import ./rules/pilot { Pilot, lesson_route }
import ./rules/ripples { push_at }
import ./rules/levels { Level }
import ./rules/plane { Point, origin, point }

with test_tabs

const canvas = css("canvas")

// On a screen of this size, a unit of the pond is one pixel.
const screen = point(1290, 920)

fn open_game() -> BrowserTab {
  tab = open_blank_tab()
  tab.resize(1290, 920)
  tab.set_frame_rate(20)
  tab.visit("/")
  wait(200ms)
  tab
}

fn point_at(tab: BrowserTab, place: Point) {
  tab.point_at(canvas, place.x + screen.x / 2.0, place.y + screen.y / 2.0)
}

// Looks near `place` for the green of its scales.
fn shows_lizard_at(tab: BrowserTab, place: Point) -> Bool {
  List
    .filled_by(25, step => place + point(F64(step % 5 - 2), F64(step / 5 - 2)) * 6.0)
    .any(spot => color_on_pond(tab, spot) == TestColor { r: 31, g: 191, b: 92, a: 255 })
}

fn color_on_pond(tab: BrowserTab, place: Point) -> TestColor {
  tab.color_at(canvas, place.x + screen.x / 2.0, place.y + screen.y / 2.0)
}

test "the pond is tiled in mint and pink" {
  tab = open_game()
  (mint, pink) = (color_on_pond(tab, point(200, 200)), color_on_pond(tab, point(200, 140)))
  expect mint.g > mint.b > mint.r
  expect pink.r > pink.b > pink.g
}

test "the caiman and the froglets are drawn where the rules have them" {
  tab = open_game()
  back = color_on_pond(tab, Level.soap_dish.caiman().center)
  expect back.b < 100 and back.g > back.r

  // Every fifth froglet is yellow.
  for index in 0..24 by 5 {
    forehead = Level.soap_dish.froglet_places()[index] + point(0, -3)
    expect color_on_pond(tab, forehead) == TestColor { r: 255, g: 210, b: 63, a: 255 }
  }
}

const start = point(-560, 75)
const south_bank = point(0, 345)

test "a held key sprints the lizard straight across, from bank to bank" {
  tab = open_game()
  expect shows_lizard_at(tab, start)
  tab.key_down("up")
  wait(5s)
  expect shows_lizard_at(tab, -start) and not shows_lizard_at(tab, start)
}

test "pointing at the land walks the lizard round the bank" {
  tab = open_game()
  point_at(tab, south_bank)
  wait(2s)
  expect shows_lizard_at(tab, south_bank)
}

// Lets one frame pass, both on the page and in a copy of its game.
fn next_frame(edit copy_of_game: Game, controls: Controls) {
  wait(50ms)
  for _ in 0..3 { copy_of_game.step(controls, 0.05 / 3.0) }
}

test "the water changes color just where it pushes" {
  tab = open_game()
  row = List.filled_by(110, step => point(-520.0 + F64(step) * 2.0, 5))
  calm = row.map(place => color_on_pond(tab, place))
  var game = Game(:soap_dish)
  tab.key_down("space")
  for _ in 0..28 { next_frame(edit game, Controls { is_sprinting: true }) }

  var pushed = 0, still = 0
  for at, place in row {
    // A pixel that a ring's edge runs through could be either.
    corners = [point(-0.5, -0.5), point(1.5, -0.5), point(-0.5, 1.5), point(1.5, 1.5)]
    pushes = corners.count(corner => push_at(game.rings, place + corner) != origin)
    if pushes == 4 { pushed += 1 } else if pushes == 0 { still += 1 } else { continue }
    expect (color_on_pond(tab, place) != calm[at]) == (pushes == 4)
  }

  expect pushed > 15 and still > 15
}

// Leads the lizard round the lesson's route with the mouse, for some frames.
fn lead_lesson(tab: BrowserTab, frames: Int) -> Game {
  var game = Game(:soap_dish), pilot = Pilot { route: lesson_route }
  for frame in 0..frames {
    controls = pilot.steer(game.lizard)
    point_at(tab, pilot.pointer())
    if frame == 0 { tab.pointer_down() }
    next_frame(edit game, controls)
  }

  game
}
