// Checks that the welcome leaves the lesson in view.
import test_tabs { BoundingBox, css, wait }
import ./panels { box_round }
import ./picture/camera { Camera }
import ./rules/levels { Level }
import ./rules/plane { point }
import ./tabs { open_page }

with test_tabs

test "on a phone, the welcome leaves the red circle clear, and its button can be pressed" {
  size = each(point(667, 375), point(568, 320), point(375, 553))
  tab = open_page(size: size)
  circle = box_round(Camera { size }, Level.soap_dish.caiman().snout(), 78)
  expect not tab.bounding_box(css(".placard")).overlaps(circle)
  tab.tap("My turn")
  expect not tab.is_visible("My turn")
}
