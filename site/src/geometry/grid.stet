// Exact geometry in whole numbers. On a sheet, the unit is a tenth of a millimetre.
import json { Json }

pub const mm = 10

pub data Point { x: Int, y: Int }
pub Point is Json

pub fn Point.is_within(self, reach: Int, other: Point) -> Bool {
  (across, down) = (@x - other.x, @y - other.y)
  across * across + down * down <= reach * reach
}

// A rectangle includes its edges.
pub data Rect { left: Int, top: Int, right: Int, bottom: Int }

pub fn Rect.width(self) -> Int { @right - @left }

pub fn Rect.height(self) -> Int { @bottom - @top }

pub fn Rect.grown(self, margin: Int) -> Rect {
  Rect {
    left: @left - margin,
    top: @top - margin,
    right: @right + margin,
    bottom: @bottom + margin,
  }
}

pub fn Rect.encloses(self, inner: Rect) -> Bool {
  @left <= inner.left and inner.right <= @right and @top <= inner.top and inner.bottom <= @bottom
}

pub fn Rect.is_apart_from(self, other: Rect) -> Bool {
  @right < other.left or other.right < @left or @bottom < other.top or other.bottom < @top
}

// This is from middle to middle, and in half units, so that it's a whole number.
pub fn Rect.squared_distance_to(self, other: Rect) -> Int {
  across = @left + @right - other.left - other.right
  down = @top + @bottom - other.top - other.bottom
  across * across + down * down
}

// Whether no point of the straight line between `from` and `to` is in this rectangle. That's so if
// the line is wholly beyond one edge, or has all four corners on one side of it.
pub fn Rect.is_missed_by(self, from: Point, to: Point) -> Bool {
  if max(from.x, to.x) < @left or min(from.x, to.x) > @right { return true }
  if max(from.y, to.y) < @top or min(from.y, to.y) > @bottom { return true }

  (a, b) = (side(from, to, @left, @top), side(from, to, @right, @top))
  (c, d) = (side(from, to, @left, @bottom), side(from, to, @right, @bottom))
  (a > 0 and b > 0 and c > 0 and d > 0) or (a < 0 and b < 0 and c < 0 and d < 0)
}

// The sign says which side of the line (x, y) is on.
fn side(from: Point, to: Point, x: Int, y: Int) -> Int {
  (to.x - from.x) * (y - from.y) - (to.y - from.y) * (x - from.x)
}

// Whether the point that's `step` out of `steps` along a line is in a rectangle. Everything is
// multiplied by `steps`, so that points between those of the grid count too.
pub spec fn reaches(from: Point, to: Point, step: Int, steps: Int, rect: Rect) -> Bool {
  x = from.x * (steps - step) + to.x * step
  y = from.y * (steps - step) + to.y * step
  rect.left * steps <= x <= rect.right * steps and rect.top * steps <= y <= rect.bottom * steps
}

pub proof fn a_miss_is_a_miss(rect: Rect, from: Point, to: Point, step: Int, steps: Int) {
  require 0 <= step <= steps and steps > 0
  require rect.is_missed_by(from, to)
  claim not reaches(from, to, step, steps, rect)
}
