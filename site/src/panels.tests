// Measures the panels that float over the canvas.
import test_tabs { BoundingBox, BrowserTab, css }
import ./picture/camera { Camera }
import ./rules/plane { Point, point }

// The pixels within `reach` units of a place on the pond, each way.
pub fn box_round(camera: Camera, place: Point, reach: F64) -> BoundingBox {
  side = 2.0 * reach * camera.scale()
  corner = camera.to_screen(place) - point(side, side) / 2.0
  BoundingBox { x: corner.x, y: corner.y, width: side, height: side }
}
