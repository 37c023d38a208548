// Checks that the welcome leaves the lesson in view.
import test_tabs { BoundingBox, css, wait }
import ../helpers/panels { box_round, fault_at, is_tiny, windows }
import ../helpers/tabs { open_page }
import ../lesson { Lesson }
import ../picture/camera { Camera }
import ../picture/froglet_art { rise_of }
import ../picture/lizard_art { Tail }
import ../rules/froglet { flight_seconds }
import ../rules/game { Game }
import ../rules/levels { Level }
import ../rules/plane { point }

with test_tabs

test "on a phone, the welcome leaves the red circle clear, and its button can be pressed" {
  size = each(point(667, 375), point(568, 320), point(375, 553))
  tab = open_page(size: size)
  circle = box_round(Camera { size }, Level.soap_dish.caiman().snout(), 78)
  expect not tab.bounding_box(css(".placard")).overlaps(circle)
  tab.tap("My turn")
  expect not tab.is_visible("My turn")
}

// The lesson, at every tenth of a second.
fn moments_of_lesson() -> List<(Game, Tail)> {
  var game = Game(:soap_dish), lesson = Lesson {}, moments = List<(Game, Tail)>()
  var tail = Tail(game.lizard)
  while not lesson.is_over() {
    moments.push((game, tail))
    for _ in 0..6 {
      game.step(lesson.steer(game, 1.0 / 60.0), 1.0 / 60.0)
      tail.follow(game.lizard)
    }
  }

  moments
}

// The red circle, and all of the caiman, the lizard, each pad and each froglet.
fn sights_in(game: Game, tail: Tail, camera: Camera) -> List<BoundingBox> {
  caiman = [(196.0, 78.0), (40.0, 80.0), (-90.0, 80.0), (-210.0, 45.0)]
  var sights = caiman.map(((x, reach)) => box_round(camera, game.caiman.spot(x, 0), reach))
  sights.push(box_round(camera, game.lizard.place, 54))
  for middle in game.crowd.pond.pads { sights.push(box_round(camera, middle, 48)) }
  for joint in tail.joints { sights.push(box_round(camera, joint, 7)) }
  for index, froglet in game.crowd.froglets {
    sights.push(match froglet.doing {
      :floating | :on_pad(_) => box_round(camera, froglet.place, 18)
      :flying(flight) => {
        along = flight.seconds / flight_seconds
        height = (520.0 * (1.0 - along) + 17.0 * F64(game.crowd.landing_level(index))) * along
        box_round(camera, froglet.place + camera.up() * height, 40)
      }
      :aboard(perch) =>
        box_round(camera, froglet.place + rise_of(perch, game.caiman, camera, 0), 30)
    })
  }

  sights
}

test "in any window, the welcome is clear of the whole lesson and of every other panel" {
  set_time_limit(4m)
  tab = open_page(has_touch_screen: each(true, false))
  tab.set_frame_rate(10)
  wait(11s)  // This caption is the longest.
  moments = moments_of_lesson()
  var faults = List<Text>()
  for size in windows {
    if fault_at(tab, size, []) is some(fault) { faults.push(fault) }
    card = tab.bounding_box(css(".placard"))
    sights = moments.flat_map(((game, tail)) => sights_in(game, tail, Camera { size }))
    if not is_tiny(size) and sights.any(sight => sight.overlaps(card)) {
      faults.push("{size.x} by {size.y}: the card is in the way")
    }
  }

  expect faults == []
}
