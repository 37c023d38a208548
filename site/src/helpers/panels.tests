// Measures the panels that float over the canvas.
import test_tabs { BoundingBox, BrowserTab, css }
import ../picture/camera { Camera }
import ../rules/plane { Point, point }

// The pixels within `reach` units of a place on the pond, each way.
pub fn box_round(camera: Camera, place: Point, reach: F64) -> BoundingBox {
  side = 2.0 * reach * camera.scale()
  corner = camera.to_screen(place) - point(side, side) / 2.0
  BoundingBox { x: corner.x, y: corner.y, width: side, height: side }
}

// These include both sides of each size at which a card is rearranged, and some that are square.
const widths = [320, 375, 480, 553, 568, 639, 640, 667, 799, 959, 960, 1280, 1920]
const heights = [280, 320, 375, 479, 480, 553, 639, 640, 641, 720, 799, 800, 961]

pub const windows = widths.flat_map(width => heights.map(height => point(F64(width), F64(height))))

pub fn is_tiny(size: Point) -> Bool {
  (size.x < 375.0 or size.y < 553.0) and (size.x < 568.0 or size.y < 320.0)
}

fn holds(outer: BoundingBox, inner: BoundingBox) -> Bool {
  0.0 <= inner.x - outer.x <= outer.width - inner.width
    and 0.0 <= inner.y - outer.y <= outer.height - inner.height
}

// What's wrong with a page that has a card, in a window of this size. `sights` have to be in view.
pub fn fault_at(tab: BrowserTab, size: Point, sights: [BoundingBox]) -> Text? {
  tab.resize(size.x.to_int_clamped(), size.y.to_int_clamped())
  window = BoundingBox { x: 0, y: 0, width: size.x, height: size.y }
  card = tab.bounding_box(css(".placard"))
  name = "{size.x} by {size.y}"
  for button in tab.bounding_boxes(css(".placard button")) {
    if not holds(window, button) or not holds(card, button) { return "{name}: a button is astray" }
  }

  // A card is on top, so that's all that a tiny window needs.
  if is_tiny(size) { return none }

  if tab.overflows_horizontally(css(".placard")) { return "{name}: the card overflows" }
  panels = tab.bounding_boxes(css("h1, .score, .tools, .advice, .placard"))
  if not (panels + sights).all(box => holds(window, box)) { return "{name}: something is cut off" }
  for at, panel in panels {
    if panels[..at].any(other => other.overlaps(panel)) { return "{name}: panels overlap" }
    if sights.any(sight => sight.overlaps(panel)) { return "{name}: panel {at} is in the way" }
  }

  none
}
