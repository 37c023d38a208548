import ../helpers/games { loaded_game }
import ../rules/caiman { seat_count }
import ../rules/froglet { Doing }
import ../rules/levels { Level }
import ../rules/pond { Slot }

test "a tower fades only before a swimmer, or a sitter on a pad" {
  loose = Froglet {
    place: origin,
    doing: each(Doing.floating, Doing.on_pad(Slot { pad: 0, number: 0 })),
  }

  rider = Froglet { place: origin, doing: :aboard(Perch { seat: 0, level: 0 }) }
  expect opacity_at(point(0, each(0.0, 30.0)), [rider, loose]) == 0.2
  expect opacity_at(point(0, 50), [loose]) == 1.0 and opacity_at(origin, [rider]) == 1.0
}

test "a tower rises up the screen, whether or not the pond is turned" {
  camera = Camera { size: each(point(1280, 800), point(390, 800)) }
  rise = rise_of(Perch { seat: 0, level: 3 }, Level.soap_dish.caiman(), camera, 0)
  expect rise.dot(camera.up()).is_near(5.0 + 3.0 * 17.0, 1e-9)
}

// A sitting froglet's body and haunches, about its middle.
fn is_on_sitter(spot: Point) -> Bool {
  (spot - point(0, -1)).over(point(13, 11.5)).length() < 1.0
    or distance(point(spot.x.abs(), spot.y), point(9.7, 4.3)) < 5.6
}

// The least share of any froglet that isn't painted over, in a wide window with no wobble.
fn least_showing(game: Game) -> F64 {
  camera = Camera { size: point(1280, 800) }
  middles = painting_order(camera, game.crowd.froglets).map(index => {
    froglet = game.crowd.froglets[index]
    :aboard(perch) = froglet.doing else panic("the pond is won")
    froglet.place + rise_of(perch, game.caiman, camera, 0)
  })

  spots = List
    .filled_by(256, at => point(F64(at % 16 * 2 - 15), F64(at / 16 * 2 - 15)))
    .filter(is_on_sitter)
  var least = spots.size
  for at, middle in middles {
    in_front = middles[at + 1..].filter(other => distance(other, middle) < 40.0)
    showing = spots.count(spot => not in_front.any(other => is_on_sitter(middle + spot - other)))
    least = min(least, showing)
  }

  F64(least) / F64(spots.size)
}

const still_ponds = [Level.soap_dish, Level.jelly_bean, Level.peanut, Level.clover]

// Each tower here has as many as the whole pond. Taking some off the top can only show more of the
// rest, so this covers every stacking that there can be.
test "where he lies still, at least half of each froglet shows" {
  level = each(still_ponds)
  expect least_showing(loaded_game(level, [level.dozens * 12; seat_count])) >= 0.5
}
