// Checks when the arrows of the lesson's route are painted in the player's own game.
import test_tabs { BrowserTab, wait }
import ../helpers/games { loaded_opening }
import ../helpers/mouse_player { dash_at }
import ../helpers/pixels { colors_on_pond }
import ../helpers/setups { FixedSetup }
import ../helpers/tabs { large_screen, open_game, pick_pond, score }
import ../rules/pilot { lesson_route }
import ../rules/plane { Point, point }
import ../setup { Setup }

with test_tabs

// Spots along a stretch of the route that's bare water on both the Soap Dish and the Clover.
fn spots_on_route() -> List<Point> {
  stretch = lesson_route.filter(place => place.x > 0.0 and 95.0 < place.y < 160.0)
  var spots = List<Point>()
  for at in 1..stretch.size {
    for fifth in 0..5 {
      spots.push(stretch[at - 1].mix(stretch[at], F64(fifth) / 5.0))
    }
  }

  spots
}

// Which of those spots an arrow is on. It has less green than any tile.
fn arrows_in(tab: BrowserTab) -> List<Bool> {
  colors_on_pond(tab, spots_on_route()).map(color => color.g < 140)
}

test "with nobody aboard the Soap Dish, the arrows march until the clock says 12 seconds" {
  set_time_limit(2m)
  tab = open_game(size: large_screen)
  _ = dash_at(tab, point(-370, 40), 235)
  earlier = arrows_in(tab)
  wait(100ms)
  expect score(tab) == ["0 / 24", "0:11.8"]
  expect earlier.has(true) and arrows_in(tab).has(true) and arrows_in(tab) != earlier
  wait(300ms)
  expect score(tab) == ["0 / 24", "0:12.1"] and not arrows_in(tab).has(true)
}

test "the arrows go as soon as a froglet is aboard"
    with Setup = FixedSetup {
      opening: loaded_opening(:soap_dish, [1, 0, 0, 0, 0, 0], sitting: [0, 1]),
    } {
  tab = open_game(size: large_screen)
  expect arrows_in(tab).has(true)
  pick_pond(tab, :soap_dish)
  wait(100ms)
  expect score(tab) == ["1 / 2", "0:00.0"] and not arrows_in(tab).has(true)
}

test "the Clover has no arrows" {
  tab = open_game(size: large_screen)
  pick_pond(tab, :clover)
  wait(100ms)
  expect not arrows_in(tab).has(true)
}
