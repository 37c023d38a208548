// How the pond is fitted to the screen. On a tall screen it's given a quarter turn.
import math { pi }
import ../rules/plane { Point, direction, origin }

// Every pond fits in this, along with its bank.
const scene_length = 1290.0
const scene_breadth = 830.0

// `size` is the screen's, in CSS pixels, and `focus` is the spot on the pond that's in its middle.
pub data Camera { size: Point, focus: Point = origin, zoom: F64 = 1.0 }

fn Camera.is_turned(self) -> Bool { @size.y > @size.x }

pub fn Camera.turn(self) -> F64 {
  if @is_turned() { pi / 2.0 } else { 0.0 }
}

// The direction on the pond that's up on the screen. Height is drawn that way too.
pub fn Camera.up(self) -> Point { direction(-pi / 2.0 - @turn()) }

// Pixels to a unit of the pond. This leaves room for the words above and below it.
pub fn Camera.scale(self) -> F64 {
  height = @size.y - min(90.0, @size.y * 0.1)
  fit = if @is_turned() {
    min(@size.x / scene_breadth, height / scene_length)
  } else {
    min(@size.x / scene_length, height / scene_breadth)
  }

  fit * @zoom
}

pub fn Camera.to_screen(self, place: Point) -> Point {
  (place - @focus).rotate(direction(@turn())) * @scale() + @size / 2.0
}

// The way that an arrow on the pond points on the screen, as a unit arrow.
pub fn Camera.on_screen(self, arrow: Point) -> Point {
  arrow.normalize_or_zero().rotate(direction(@turn()))
}

pub fn Camera.to_pond(self, pixel: Point) -> Point {
  ((pixel - @size / 2.0) / @scale()).rotate(direction(-@turn())) + @focus
}
