// Checks a sinking lizard's slaps on the page.
import test_tabs { BrowserTab, wait }
import ../helpers/mouse_player { dash_at, pass_frames }
import ../helpers/pixels { color_on_pond, colors_on_pond, lizard_green }
import ../helpers/tabs { large_screen, open_game }
import ../rules/game { Game }
import ../rules/lizard { Controls }
import ../rules/plane { Point, direction, point }
import ../rules/ripples { Ring }

with test_tabs

// Dashes, lets go, and returns a copy of the page's game on the frame when the lizard sinks.
fn sink(tab: BrowserTab, target: Point, frames: Int) -> Game {
  var game = dash_at(tab, target, frames)
  tab.pointer_up()
  wait(500ms)  // Slowing takes ten frames.
  while game.lizard.gait is :sprinting {
    pass_frames(edit game, Controls { steering: :toward(target) }, 1)
  }

  game
}

fn wait_frames(edit game: Game, frames: Int) {
  wait(50ms * frames)
  pass_frames(edit game, Controls {}, frames)
}

fn slaps_in(game: Game) -> List<Ring> { game.rings.filter(ring => ring.footfall.is_slap()) }

// Only what's above the water is this green.
fn shows_foot_at(tab: BrowserTab, place: Point) -> Bool {
  color_on_pond(tab, place) == lizard_green
}

// Waits three frames, in the last of which a slap has to come, and show its foot.
fn expect_slap(tab: BrowserTab, edit game: Game, number: Int) {
  wait_frames(edit game, 3)
  expect slaps_in(game).size == number
  expect shows_foot_at(tab, slaps_in(game)[number - 1].footfall.place)
}

test "each slap shows a foot where its ring starts, and no fourth follows" {
  set_time_limit(2m)
  tab = open_game(size: large_screen)
  var game = sink(tab, point(0, 0), 6)
  for number in 1..=3 { expect_slap(tab, edit game, number) }
  wait_frames(edit game, 2)
  for _ in 0..4 {
    wait_frames(edit game, 1)
    expect not shows_foot_at(tab, game.lizard.foot()) and not shows_foot_at(tab, game.lizard.place)
  }
}

test "a foot is seen above his tail, which the lizard swims under, and through the sinking's spray" {
  set_time_limit(2m)
  caiman = Game(:soap_dish).caiman
  tab = open_game(size: large_screen)
  var game = sink(tab, point(40, -150), 43)
  for number in 1..=3 { expect_slap(tab, edit game, number) }
  spot = (slaps_in(game)[0].footfall.place - caiman.center).rotate(direction(-caiman.angle))
  expect -170.0 < spot.x < -115.0 and spot.y.abs() < 10.0
}

test "the slaps still to come wait behind the menu or the lesson, and then come on time" {
  set_time_limit(2m)
  (away, back) = each(("Pick a pond", "Back to the game"), ("Show me how", "My turn"))
  tab = open_game(size: large_screen)
  var game = sink(tab, point(0, 0), 6)
  expect_slap(tab, edit game, 1)
  tab.click(away)
  wait(1s)
  tab.click(back)
  for number in 2..=3 { expect_slap(tab, edit game, number) }
}

test "starting again between two slaps leaves the water calm" {
  set_time_limit(2m)
  tab = open_game(size: large_screen)

  // The lesson's arrows march over the water, but not along this row.
  row = List.filled_by(25, step => point(-520.0 + 4.0 * F64(step), 100))
  calm = colors_on_pond(tab, row)
  var game = sink(tab, point(0, 0), 6)
  expect_slap(tab, edit game, 1)
  expect colors_on_pond(tab, row) != calm
  tab.click("Start this pond again")
  for _ in 0..5 {
    wait(250ms)
    expect colors_on_pond(tab, row) == calm
  }
}
