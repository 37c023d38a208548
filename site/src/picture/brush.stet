// The few shapes that everything is painted with.
import browser
import math { tau }
import ../rules/plane { Point }
import ./camera { Camera }

pub const ink = "#15302e"
pub const shade = "rgb(10 60 62 / 0.26)"

pub data Brush { pen: CanvasRenderingContext2D, camera: Camera }

// A brush that paints in the pond's units, on a canvas that fills the camera's screen.
pub fn Brush.new(canvas: HTMLCanvasElement, camera: Camera) -> Brush {
  pen = canvas.get_context("2d") else panic("this browser has no 2D canvas")
  density = F64(canvas.width) / camera.size.x
  scale = density * camera.scale()
  pen.set_transform(scale, 0, 0, scale, F64(canvas.width) / 2.0, F64(canvas.height) / 2.0)
  pen.rotate(camera.turn())
  pen.translate(-camera.focus.x, -camera.focus.y)
  pen.line_cap = :round
  pen.line_join = :round
  Brush { pen, camera }
}

// Paints with `place` as the origin.
pub fn Brush.at(self, place: Point, angle: F64, paint: fn()) {
  @pen.save()
  @pen.translate(place.x, place.y)
  @pen.rotate(angle)
  paint()
  @pen.restore()
}

// The same, for something that stands upright however the pond is turned.
pub fn Brush.upright_at(self, place: Point, paint: fn()) { @at(place, -@camera.turn(), paint) }

pub fn Brush.oval(self, x: F64, y: F64, wide: F64, tall: F64, color: Str, edge: F64 = 0.0) {
  @pen.begin_path()
  @pen.ellipse(x, y, wide, tall, 0, 0, tau)
  @pen.fill_style = color
  @pen.fill()
  if edge > 0.0 { @stroke(ink, edge) }
}

pub fn Brush.circle(self, center: Point, radius: F64, color: Str, width: F64) {
  @pen.begin_path()
  @pen.arc(center.x, center.y, max(radius, 0.0), 0, tau)
  @stroke(color, width)
}

// `outline` is written as an SVG path is.
pub fn Brush.shape(self, outline: Str, color: Str, edge: F64 = 0.0) {
  @pen.fill_style = color
  @pen.fill(Path2D(outline))
  if edge > 0.0 { @curve(outline, ink, edge) }
}

pub fn Brush.curve(self, outline: Str, color: Str, width: F64) {
  @pen.stroke_style = color
  @pen.line_width = width
  @pen.stroke(Path2D(outline))
}

pub fn Brush.line(self, points: [Point], color: Str, width: F64) {
  @follow(points)
  @stroke(color, width)
}

// Starts a path through the points, to stroke, fill or clip.
pub fn Brush.follow(self, points: [Point]) {
  @pen.begin_path()
  for place in points { @pen.line_to(place.x, place.y) }
}

pub fn Brush.stroke(self, color: Str, width: F64) {
  @pen.stroke_style = color
  @pen.line_width = width
  @pen.stroke()
}

// A number from 0 to 1 that looks random, and is the same each time for the same seed.
pub fn speckle(seed: Int) -> F64 { ((F64(seed) * 12.9898).sin() * 43758.5453).floor_mod(1) }
