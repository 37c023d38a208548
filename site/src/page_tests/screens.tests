// Checks that the rings push just where they're painted, however the screen scales or turns them.
import math { tau }
import test_tabs { BrowserTab, TestColor, wait }
import ../helpers/games { sprint_toward, straight_on }
import ../helpers/mouse_player { pass_frames }
import ../helpers/pixels { color_on_pond, colors_on_pond, yellow }
import ../helpers/ponds { water_grid }
import ../helpers/tabs { canvas, large_screen, open_game, open_page, pick_pond }
import ../rules/game { Game }
import ../rules/lizard { Controls }
import ../rules/plane { Point, direction, distance, origin, point }
import ../rules/ripples { push_at }

with test_tabs

test "the water changes color just where it pushes" {
  set_time_limit(2m)
  tab = open_game(size: large_screen)
  row = List.filled_by(110, step => point(-520.0 + F64(step), 120))
  calm = colors_on_pond(tab, row)
  var game = Game(:soap_dish)
  tab.key_down("space")
  wait(1400ms)
  pass_frames(edit game, straight_on, 28)

  var pushed = 0, still = 0
  for at, place in row {
    // A pixel that a ring's edge runs through could be either.
    corners = [point(-0.5, -0.5), point(1.5, -0.5), point(-0.5, 1.5), point(1.5, 1.5)]
    pushes = corners.count(corner => push_at(game.rings, place + corner) != origin)
    if pushes == 4 { pushed += 1 } else if pushes == 0 { still += 1 } else { continue }
    expect (color_on_pond(tab, place) != calm[at]) == (pushes == 4)
  }

  expect pushed > 15 and still > 15
}

// `scale` is pixels to a unit of the pond. It's worked out by hand, so as not to trust the camera.
table Screen     | width: Int | height: Int | pixel_ratio: F64 | scale: F64 | is_turned: Bool {
  laptop         | 1280       | 720         | 1.25             | 0.76242    | false
  upright_phone  | 390        | 800         | 3.0              | 0.46988    | true
  sideways_phone | 844        | 390         | 2.0              | 0.44832    | false
}

fn Screen.pixel_of(self, place: Point) -> Point {
  turned = if @is_turned { point(-place.y, place.x) } else { place }
  turned * @scale + point(F64(@width), F64(@height)) / 2.0
}

fn color_at(tab: BrowserTab, pixel: Point) -> TestColor { tab.color_at(canvas, pixel.x, pixel.y) }

// This pond has no lesson's arrows marching over it.
fn open_jelly_bean(screen: Screen) -> BrowserTab {
  size = point(F64(screen.width), F64(screen.height))
  tab = open_page(size: size, pixel_ratio: screen.pixel_ratio, has_touch_screen: true)
  pick_pond(tab, :jelly_bean)
  wait(200ms)
  tab
}

// Leads the lizard round a bend by finger, and returns a copy of the page's game.
fn run_bend(tab: BrowserTab, screen: Screen) -> Game {
  var game = Game(:jelly_bean)
  pass_frames(edit game, Controls {}, 4)
  for leg, target in [point(-100, 230), point(150, 130)] {
    pixel = screen.pixel_of(target)
    if leg == 0 {
      tab.finger_down(canvas, pixel.x, pixel.y)
    } else {
      tab.finger_move(canvas, pixel.x, pixel.y)
    }

    wait(1200ms)
    pass_frames(edit game, sprint_toward(target), 24)
  }

  // The bend is too gentle to toss anyone, who'd then be drawn above their place.
  expect game.crowd.froglets.all(froglet => froglet.is_floating())
  game
}

// Whether nothing but a ring can be drawn there, and no animal, spray or snore.
fn is_bare_water(game: Game, place: Point) -> Bool {
  game.crowd.pond.room_at(place) > 4.0
    and game.crowd.pond.pads.all(middle => distance(place, middle) > 48.0)
    and distance(place, game.lizard.place) > 95.0
    and distance(place, game.caiman.nearest_on_spine(place)) > 130.0
    and distance(place, game.caiman.snout()) > 130.0
    and game.rings.all(ring => ring.age > 0.4 or distance(place, ring.footfall.place) > 45.0)
    and game.crowd.froglets.all(froglet => distance(place, froglet.place) > 25.0)
}

// A dot that a ring's edge runs through could be either color.
fn is_on_an_edge(game: Game, place: Point) -> Bool {
  game.rings.any(ring => 6.0 < (distance(place, ring.footfall.place) - ring.radius()).abs() < 10.0)
}

// Spots all round each ring, just inside and just outside each of its edges.
fn spots_by_edges(game: Game) -> List<Point> {
  var spots = List<Point>()
  for ring in game.rings {
    for twelfth in 0..12 {
      for offset in [-10.5, -5.5, 5.5, 10.5] {
        spots.push(
          ring.footfall.place + direction(tau * F64(twelfth) / 12.0) * (ring.radius() + offset)
        )
      }
    }
  }

  spots
}

test "on any screen, the water changes color just where it pushes" {
  set_time_limit(4m)
  screen = each(Screen.all)
  tab = open_jelly_bean(screen)
  game = run_bend(tab, screen)
  calm = Game(:jelly_bean)
  places = (spots_by_edges(game) + water_grid(game.crowd.pond, 60)).filter(
    place => is_bare_water(game, place)
      and is_bare_water(calm, place)
      and not is_on_an_edge(game, place)
  )
  colors = places.map(place => color_at(tab, screen.pixel_of(place)))
  tab.finger_up()
  tab.click("Start this pond again")
  wait(100ms)

  var pushed = 0, wrong = List<Point>()
  for at, place in places {
    // In its last instant, a ring's push and its color are both rounding errors.
    is_pushed = push_at(game.rings, place).length() > 1e-9
    pushed += Int(is_pushed)
    if (color_at(tab, screen.pixel_of(place)) != colors[at]) != is_pushed { wrong.push(place) }
  }

  expect wrong == []
  expect pushed > 80 and places.size - pushed > 80
}

test "on any screen, froglets are drawn where the rings have pushed them" {
  set_time_limit(2m)
  screen = each(Screen.all)
  tab = open_jelly_bean(screen)
  game = run_bend(tab, screen)
  var pushed = 0

  // Every fifth froglet is yellow, and each stands upright on the screen.
  for index in 0..36 by 5 {
    place = game.crowd.froglets[index].place
    forehead = screen.pixel_of(place) - point(0, 3.0 * screen.scale)
    expect color_at(tab, forehead) == yellow
    if distance(place, game.level.froglet_places()[index]) > 12.0 { pushed += 1 }
  }

  expect pushed >= 2
}
