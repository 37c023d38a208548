// Checks that the panels which float over the canvas leave the game in view.
import math { tau }
import test_tabs { BrowserTab, css, wait }
import ../helpers/panels { box_round }
import ../helpers/ponds { water_grid }
import ../helpers/tabs { advice, open_page }
import ../picture/camera { Camera }
import ../rules/game { Game }
import ../rules/levels { Level }
import ../rules/lizard { Lizard }
import ../rules/plane { Point, point }

with test_tabs

// Those of `places` where an animal, of about a froglet's size, would be partly under a panel.
fn covered(tab: BrowserTab, size: Point, places: [Point]) -> List<Point> {
  panels = tab.bounding_boxes(css(".score, .tools, .advice"))
  places.filter(place => panels.any(panel => panel.overlaps(box_round(Camera { size }, place, 12))))
}

test "on a small phone, the lizard starts in view" {
  size = point(375, 553)
  expect covered(open_page(size: size), size, [Game(:soap_dish).lizard.place]) == []
}

// Spots all over every pond, and all round the lizard's path on its bank.
fn everywhere() -> List<Point> {
  Level.all.flat_map(level => {
    path = List.filled_by(120, step => Lizard(level.pond(), tau * F64(step) / 120.0).place)
    path + water_grid(level.pond(), 60)
  })
}

// These include both sides of each size at which the panels are rearranged.
const widths = [320, 360, 412, 479, 480, 568, 639, 640, 667, 844, 1024, 1280, 1920]
const heights = [280, 320, 375, 479, 480, 553, 640, 720, 1080]

test "in any window, no panel covers the water or the lizard's path round it" {
  set_time_limit(4m)
  tab = open_page()
  tab.set_frame_rate(10)
  wait(11s)
  expect advice(tab).starts_with("Reach the bank")  // This is the longest advice.
  places = everywhere()
  var cramped = List<(Int, Int)>()
  for width in widths {
    for height in heights {
      tab.resize(width, height)
      if not covered(tab, point(F64(width), F64(height)), places).is_empty() {
        cramped.push((width, height))
      }
    }
  }

  expect cramped == []
}

test "the four buttons are round, with or without a touch screen" {
  size = each(point(1280, 800), point(568, 320), point(375, 553), point(844, 390))
  tab = open_page(size: size, has_touch_screen: each(true, false))
  buttons = tab.bounding_boxes(css(".tools button"))
  expect buttons.map(button => button.width) == buttons.map(button => button.height)
  expect buttons.size == 4 and buttons.all(button => button.width >= 36.0)
}
