// The workshop is a square sheet of paper, with y pointing down.
pub const sheet_size = 900.0

// A position or a velocity on the sheet.
pub data Point { x: F64 = 0.0, y: F64 = 0.0 }
pub Point is vector

pub fn Point.new(x: F64, y: F64) -> Point { Point { x, y } }

pub fn Point.length(self) -> F64 { (@x * @x + @y * @y).sqrt() }
pub fn Point.distance_to(self, other: Point) -> F64 { (other - self).length() }

// The nearest point that's at least `margin` inside the sheet.
pub fn Point.on_sheet(self, margin: F64) -> Point {
  Point(between(@x, margin, sheet_size - margin), between(@y, margin, sheet_size - margin))
}

// As `clamp`, except that even a NaN ends up in the range.
pub fn between(number: F64, low: F64, high: F64) -> F64 {
  number.max_ignoring_nan(low).min_ignoring_nan(high)
}
