// Checks that the panels which float over the canvas leave the game in view.
import test_tabs { BoundingBox, BrowserTab, css }
import ./picture/camera { Camera }
import ./rules/game { Game }
import ./rules/plane { Point, point }
import ./tabs { open_page }

with test_tabs

// Those of `places` where an animal, of about a froglet's size, would be partly under a panel.
fn covered(tab: BrowserTab, size: Point, places: [Point]) -> List<Point> {
  panels = tab.bounding_boxes(css(".score, .tools, .advice"))
  camera = Camera { size }
  side = 24.0 * camera.scale()
  places.filter(place => {
    corner = camera.to_screen(place) - point(side, side) / 2.0
    animal = BoundingBox { x: corner.x, y: corner.y, width: side, height: side }
    panels.any(panel => panel.overlaps(animal))
  })
}

test "on a small phone, the lizard starts in view" {
  size = point(375, 553)
  expect covered(open_page(size: size), size, [Game(:soap_dish).lizard.place]) == []
}
