// The fire, which burns in a basket that drops can fall through.
import ./point { Point }

pub const basket_half_width = 78.0

const basket_depth = 30.0
const embers = 0.05
const roaring = 1.5
const ticks_to_recover = 300.0

// `at` is the middle of the basket's top. A fire that's left alone returns to a strength of 1.
pub data Fire { at: Point, strength: F64 = 1.0 }

pub fn Fire.recover(edit self) { @strength += (1.0 - @strength) / ticks_to_recover }
pub fn Fire.dampen(edit self) { @strength = max(@strength * 0.93, embers) }
pub fn Fire.fan(edit self, amount: F64) { @strength = min(@strength + amount, roaring) }

// How much of the flame reaches a point, where 1 is just above an undisturbed fire.
pub fn Fire.warmth_at(self, point: Point) -> F64 {
  rise = @at.y - point.y
  if rise < 0.0 { return 0.0 }
  aside = (point.x - @at.x) / 230.0
  @strength * max(1.0 - aside * aside, 0.0) * ((290.0 - rise) / 180.0).clamp(0.0, 1.0)
}

pub fn Fire.is_under(self, point: Point) -> Bool {
  (point.x - @at.x).abs() < basket_half_width and point.y < @at.y
}

pub fn Fire.height(self) -> F64 { 10.0 + 118.0 * @strength }

// Whether a point is in the flame or the basket. A low flame is still a fair target.
pub fn Fire.is_around(self, point: Point) -> Bool {
  (point.x - @at.x).abs() < basket_half_width
    and @at.y - max(@height(), 80.0) < point.y < @at.y + basket_depth
}

// Lifts a point in the basket to just above it, since a drop meets the fire as it passes the top.
pub fn Fire.onto_coals(self, point: Point) -> Point {
  if @is_around(point) { Point(point.x, min(point.y, @at.y - 1.0)) } else { point }
}

test "drips dampen the flame, which never quite goes out, and then recovers" {
  var fire = Fire { at: Point(450.0, 400.0) }
  for _ in 0..200 { fire.dampen() }
  expect fire.warmth_at(Point(450.0, 300.0)) == embers
  for _ in 0..30 * 60 { fire.recover() }
  expect fire.warmth_at(Point(450.0, 300.0)).is_near(1.0, 0.01)
}

test "the flame warms what's above it, and nothing that's below or far off" {
  fire = Fire { at: Point(450.0, 400.0) }
  expect fire.warmth_at(Point(565.0, 300.0)) == 0.75
  expect fire.warmth_at(Point(450.0, 200.0)) == 0.5
  expect fire.warmth_at(Point(450.0, 100.0)) == 0.0
  expect fire.warmth_at(Point(450.0, 410.0)) == 0.0
  expect fire.warmth_at(Point(700.0, 300.0)) == 0.0
}
