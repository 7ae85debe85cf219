// The soup in a pan: its level, its colors, and the bits in it.
import browser
import math { tau }
import ../painting/pigment { Color, color_of }
import ../rules/noise { jitter, scatter }
import ../rules/pan { Pan }
import ../rules/point { Point }
import ../rules/stuff { Stuff, liquids }
import ../rules/tally { Tally }
import ./drops
import ./ink { Pen }

const most_morsels = 40

// The main ingredients count for far more than their share, which keeps a mixture from going gray.
pub fn soup_color(soup: Tally) -> Color {
  var sum = color_of(:water), weights = 1.0
  for stuff in Stuff.all {
    weight = (10.0 * F64(soup.of(stuff))).powi(8)
    sum += color_of(stuff) * weight
    weights += weight
  }

  sum / weights
}

pub fn draw_soup(pen: Pen, pan: Pan, seconds: F64) {
  if pan.soup.total() == 0 { return }
  pen.save()
  pen.begin_path()
  pen.rect(pan.vessel.left(), pan.vessel.at.y - 8.0, pan.vessel.width(), pan.vessel.height() + 8.0)
  pen.clip()
  top = surface_line(pan, seconds)
  floor = pan.vessel.floor()
  ink.trace_line(pen, top + [Point(pan.vessel.right(), floor), Point(pan.vessel.left(), floor)])
  ink.fill(pen, soup_color(pan.soup).css())
  pen.clip()
  draw_swirls(pen, pan, seconds)
  if pan.is_boiling() { draw_bubbles(pen, pan, seconds) }
  ink.trace_line(pen, top)
  ink.stroke(pen, "rgb(255 250 225 / 0.5)", 10.0)
  ink.stroke(pen, "rgb(58 44 37 / 0.6)", 2.5)
  pen.restore()
  draw_sediment(pen, pan)
}

fn surface_line(pan: Pan, seconds: F64) -> List<Point> {
  ripple = min(if pan.is_boiling() { 2.6 } else { 1.0 }, pan.depth() / 3.0)
  List.filled_by(33, step => {
    across = F64(step) / 16.0 - 1.0
    x = pan.vessel.at.x + across * pan.vessel.width() / 2.0
    wave = (x / 19.0 + seconds * 3.0).sin() * (x / 47.0 - seconds * 1.7).sin()
    Point(x, pan.surface() - across * pan.tilt + wave * ripple)
  })
}

// A point that goes slowly round in the soup.
fn adrift(pan: Pan, number: Int, seconds: F64) -> Point {
  turn = tau * scatter(number, 11) + seconds * 0.35 * jitter(number, 12)
  across = (F64(number) * 0.618).floor_mod(1.0) * 0.84 + 0.08 + 0.08 * turn.cos()
  Point(
    pan.vessel.left() + pan.vessel.width() * across,
    pan.surface() + pan.depth() * (0.52 + 0.4 * turn.sin()),
  )
}

// Each liquid gets its share of the swirls.
fn draw_swirls(pen: Pen, pan: Pan, seconds: F64) {
  count = pan.vessel.model.across
  for number in 0..count {
    color = color_of(pan.soup.pick(liquids, number * 29) else return)
    at = adrift(pan, number, seconds)
    for (thickness, opacity) in [(13.0, 0.22), (5.0, 0.55)] {
      ink.trace_line(pen, ribbon(at, thickness * (0.6 + scatter(number, 13)), seconds))
      ink.fill(pen, color.css(opacity: opacity))
    }
  }

  for number in 0..min(pan.soup.of(:leek) / 40, 14) {
    drops.draw_morsel(
      pen,
      :leek,
      adrift(pan, number + 50, seconds * 1.5),
      F64(number) + seconds * 0.4,
    )
  }
}

// A streak that tapers at both ends. They all bend to the same current, as in marbled paper.
fn ribbon(at: Point, thickness: F64, seconds: F64) -> List<Point> {
  List.filled_by(36, step => {
    along = F64((step - 18).abs()) / 9.0 - 1.0
    x = at.x + along * 68.0
    current = 11.0 * (x / 27.0 + at.y / 40.0 + seconds * 0.8).sin()
    width = thickness * (1.0 - along * along).powi(2)
    Point(x, at.y + current + if step < 18 { width } else { -width })
  })
}

fn draw_bubbles(pen: Pen, pan: Pan, seconds: F64) {
  for number in 0..pan.vessel.model.across {
    risen = (seconds * (0.5 + 0.4 * scatter(number, 14)) + scatter(number, 15)).floor_mod(1.0)
    x = pan.vessel.at.x + pan.vessel.width() * 0.42 * jitter(number, 16) + 3.0 * (risen * 9.0).sin()
    radius = 1.5 + 4.0 * risen
    ink.trace_oval(pen, Point(x, pan.vessel.floor() - pan.depth() * risen), radius, radius)
    ink.stroke(pen, "rgb(255 255 245 / 0.8)", 1.3)
  }
}

fn draw_sediment(pen: Pen, pan: Pan) {
  heap = min(F64(pan.soup.total() - pan.soup.liquid()) / 4.0, pan.depth() * 0.5)
  for stuff in Stuff.all {
    if stuff.is_liquid() { continue }
    for number in 0..min(pan.soup.of(stuff), most_morsels) {
      x = pan.vessel.at.x + (pan.vessel.width() / 2.0 - 14.0) * jitter(number, Int(stuff))
      y = pan.vessel.floor() - 10.0 - heap * scatter(Int(stuff), number)
      drops.draw_morsel(pen, stuff, Point(x, y), F64(number) * 2.0 + 1.0)
    }
  }
}
