// The shape of a pan, and where it hangs. Pans are seen cut through the middle.
import ./point { Point, between, sheet_size }
import ./spot { Spot }

pub const spot_width = 20.0

const highest_rim = 120.0
const gap_between_pans = 30.0
const headroom = 58.0
const clearance = 4.0

pub table Model | noun: Str       | across: Size | down: Size | capacity: Size {
  saucepan      | "saucepan"      | 16           | 8          | 1800
  milk_pan      | "milk pan"      | 10           | 4          | 320
  skillet       | "skillet"       | 12           | 3          | 260
  mug           | "tin mug"       | 5            | 5          | 160
  basin         | "pudding basin" | 8            | 4          | 240
}

// `at` is the middle of the rim.
pub data Vessel { model: Model, at: Point }

pub fn Vessel.width(self) -> F64 { F64(@model.across) * spot_width }
pub fn Vessel.height(self) -> F64 { F64(@model.down) * spot_width }
pub fn Vessel.left(self) -> F64 { @at.x - @width() / 2.0 }
pub fn Vessel.right(self) -> F64 { @at.x + @width() / 2.0 }
pub fn Vessel.floor(self) -> F64 { @at.y + @height() }

pub fn Vessel.spans(self, x: F64) -> Bool { @left() < x < @right() }

pub fn Vessel.contains(self, point: Point) -> Bool {
  @spans(point.x) and @at.y < point.y < @floor()
}

// Whether a point is over its mouth, which is the only way in or out.
pub fn Vessel.is_open_to(self, point: Point) -> Bool { @spans(point.x) and point.y <= @at.y }

// Whether a point is on the soup's side of the tin.
pub fn Vessel.encloses(self, point: Point) -> Bool { @contains(point) or @is_open_to(point) }

// Whether going from one point to another would be getting in through a wall or the floor.
pub fn Vessel.bars(self, from: Point, to: Point) -> Bool { @contains(to) and not @encloses(from) }

pub spec fn Vessel.is_on_sheet(self) -> Bool {
  0.0 <= @at.x <= sheet_size and 0.0 <= @at.y <= sheet_size
}

// The nearest point that's clear of the tin, between the walls and above the floor.
pub fn Vessel.confine(self, point: Point) -> Point {
  claim if @is_on_sheet() { @encloses(result) }

  Point(
    between(point.x, @left() + clearance, @right() - clearance),
    point.y.min_ignoring_nan(@floor() - clearance),
  )
}

pub fn Vessel.crowds(self, other: Vessel) -> Bool {
  (@at.x - other.at.x).abs() < (@width() + other.width()) / 2.0 + gap_between_pans
    and @at.y < other.floor() + headroom
    and other.at.y < @floor() + headroom
}

// The same vessel, hung as near to a point as the edges of the sheet allow.
pub fn Vessel.hung_at(self, point: Point) -> Vessel {
  claim result.model == @model and result.is_on_sheet()

  margin = @width() / 2.0 + gap_between_pans
  lowest_rim = sheet_size - @height() - gap_between_pans
  Vessel {
    model: @model,
    at: Point(
      between(point.x, margin, sheet_size - margin),
      between(point.y, highest_rim, lowest_rim),
    ),
  }
}

// Its tin, down the left wall, along the floor and up the right wall.
pub fn Vessel.spots(self) -> List<Spot> {
  claim every spot in result { spot.patch is none }

  List.filled_by(@model.across + 2 * @model.down, index => @spot(index))
}

pub fn Vessel.spot(self, index: Int) -> Spot {
  claim result.patch is none

  along = (F64(index) + 0.5) * spot_width
  seed = Int(@model) * 50 + index
  if along < @height() {
    Spot { seed, side: :left, at: Point(@left(), @at.y + along) }
  } else if along < @height() + @width() {
    Spot { seed, side: :floor, at: Point(@left() + along - @height(), @floor()) }
  } else {
    Spot { seed, side: :right, at: Point(@right(), @floor() + @height() + @width() - along) }
  }
}

// Which spot of the floor is at this distance across the sheet.
pub fn Vessel.spot_under(self, x: F64) -> Size {
  @model.down + ((x - @left()) / spot_width).floor().to_int_clamped(0, @model.across - 1)
}

test "pans need a gap of 30 beside them, and of 58 above and below" {
  (touching, outward, gap) = each(
    (Point(130.0, 0.0), Point(1.0, 0.0), 30.0),
    (Point(-130.0, 0.0), Point(-1.0, 0.0), 30.0),
    (Point(0.0, 100.0), Point(0.0, 1.0), 58.0),
    (Point(0.0, -80.0), Point(0.0, -1.0), 58.0),
  )
  mug = Vessel { model: :mug, at: Point {} }
  expect mug.crowds(Vessel { model: :basin, at: touching + outward * (gap - 1.0) })
  expect not mug.crowds(Vessel { model: :basin, at: touching + outward * gap })
}
