// Patches, which show how far they've set and what they're suffering.
import ../painting/pigment { Color, color_of }
import ../rules/noise { jitter, scatter }
import ../rules/patch { Patch, complete }
import ../rules/point { Point }
import ../rules/spot { Spot }
import ./flames
import ./ink { Pen, Shape }
import ./pans { on_spot }

const crust = Color { red: 208.0, green: 146.0, blue: 76.0 }

fn share(progress: Int) -> F64 { F64(progress) / F64(complete) }

fn tint(patch: Patch) -> Text {
  raw = color_of(patch.material.stuff)
  cooked = if patch.material == :dough { raw.mixed(crust, share(patch.set)) } else { raw }
  cooked.mixed(color_of(:cinder), 0.8 * share(patch.scorch)).css()
}

pub fn draw_patch(pen: Pen, spot: Spot, soup: Color, seconds: F64) {
  patch = spot.patch else return
  match patch.material {
    :cheese => draw_hammock(pen, spot, patch, soup, seconds)
    :egg => draw_egg(pen, spot, patch)
    :barley => on_spot(pen, spot, () => draw_barley(pen, patch))
    :rivet => on_spot(pen, spot, () => draw_rivet(pen, patch, spot, seconds))
    else => on_spot(pen, spot, () => draw_blob(pen, patch, soup))
  }

  if patch.is_aflame() {
    ink.placed(
      pen,
      spot.face() + Point(0.0, 12.0),
      0.0,
      () => flames.draw_flames(pen, 3, 14.0, 66.0, seconds),
    )
  }
}

// A blob bulges under strain, and takes the soup's color as it goes soggy.
fn draw_blob(pen: Pen, patch: Patch, soup: Color) {
  half = 11.0 + 2.2 * F64(patch.drops)
  height = 16.0
    + F64(patch.drops) * (if patch.material == :dough { 2.6 } else { 1.2 })
    + 24.0 * share(patch.strain)
  outline = "M{-half} 0 Q0 -9 {half} 0 C{half + 3.0} {height} {-half - 3.0} {height} {-half} 0 Z"
  ink.sketch(
    pen,
    [Shape(outline, fill: tint(patch)), Shape(outline, fill: soup.css(opacity: share(patch.sog)))],
    width: 1.4,
  )
  if patch.material == :dough {
    ink.sketch(pen, [Shape("M-9 4 l3 7 M-2 5 l3 8 M6 4 l3 7")], width: 1.0)
  } else {
    ink.trace_oval(pen, Point(-half * 0.35, 5.0), 5.0, 2.0, angle: 0.4)
    ink.fill(pen, "rgb(255 255 255 / 0.8)")
  }
}

fn draw_barley(pen: Pen, patch: Patch) {
  swell = 1.0 + 0.9 * share(patch.set)
  for grain in reverse 0..patch.drops {
    at = if grain == 0 {
      Point(0.0, 2.0)
    } else {
      Point(8.0 * (F64(grain) * 2.4).cos(), -5.0 - F64(grain)) * swell
    }

    ink.trace_oval(pen, at, 3.4 * swell, 5.4 * swell, angle: F64(grain))
    ink.fill_and_outline(pen, tint(patch), width: 1.2)
  }
}

fn draw_rivet(pen: Pen, patch: Patch, spot: Spot, seconds: F64) {
  rattle = if patch.suffers(:heat, spot.conditions()) {
    0.08 + 0.3 * share(patch.scorch)
  } else {
    0.0
  }

  outline = "M-4 -8 H4 V7 H-4 Z M-9 -7 Q0 -15 9 -7 Z M-13 6 Q0 25 13 6 Z"
  ink.placed(pen, Point {}, rattle * (seconds * 40.0).sin(), () => {
    ink.sketch(pen, [Shape(outline, fill: color_of(:rivet).css())], width: 1.5)
  })
}

// The white runs down in fingers, and turns opaque as it sets.
fn draw_egg(pen: Pen, spot: Spot, patch: Patch) {
  white = Color(226.0, 226.0, 196.0)
    .mixed(Color(255.0, 255.0, 250.0), share(patch.set))
    .mixed(crust, share(patch.scorch))
    .css()
  run = min(F64(patch.age) / 4.0, 34.0)
  gap = if spot.side == :floor { 12.0 } else { 4.0 }
  for finger in -1..=1 {
    top = spot.face() + Point(F64(finger) * gap, 0.0)
    ink.rod(
      pen,
      [top, top + Point(jitter(finger, 40), 8.0 + run * (0.3 + scatter(finger, spot.seed)))],
      white,
      4.5,
    )
  }

  on_spot(pen, spot, () => {
    ink.sketch(
      pen,
      [Shape("M-21 2 Q0 -7 21 2 Q22 15 8 16 Q-2 22 -10 15 Q-23 14 -21 2 Z", fill: white)],
      width: 1.4,
    )
    ink.trace_oval(pen, Point(1.0, 8.0), 7.5, 6.5)
    ink.fill_and_outline(pen, tint(patch), width: 1.0)
  })
}

// Cheese hangs from both sides of its hole by ever thinner strings, with soup lying in it.
fn draw_hammock(pen: Pen, spot: Spot, patch: Patch, soup: Color, seconds: F64) {
  stretch = share(patch.strain)
  along = Point(spot.side.outward.y, -spot.side.outward.x) * 19.0
  (from, to) = (spot.face() - along, spot.face() + along)
  swing = spot.side.outward.x * (14.0 + 24.0 * stretch) + 7.0 * stretch * (seconds * 1.8).sin()
  low = spot.face() + Point(swing, 10.0 + patch.sag() * 1.2)
  belly = 12.0 + 52.0 * stretch
  sling = "M{from.x} {from.y} C{low.x - belly} {low.y} {low.x + belly} {low.y} {to.x} {to.y}"
  underside = "C{low.x + belly + 14.0} {low.y + 18.0} {low.x - belly - 14.0} {low.y + 18.0} {from.x} {from.y} Z"
  wetness = if spot.bore > 0 and spot.conditions().is_under_soup() { 0.55 } else { 0.0 }
  ink.sketch(pen, [Shape(sling, fill: soup.css(opacity: wetness))], width: 1.0)
  for string in [-0.5, 0.1, 0.6] {
    top = spot.face() + along * string
    ink.trace_line(pen, [top, top + (low - spot.face()) * 0.74 + Point(string * belly * 0.15, 0.0)])
    ink.stroke(pen, tint(patch), 5.0 - 4.0 * stretch)
  }

  ink.sketch(pen, [Shape("{sling} {underside}", fill: tint(patch))], width: 1.3)
  for anchor in [from, to] {
    ink.trace_oval(pen, anchor - spot.side.outward * 3.0, 7.0, 6.0)
    ink.fill_and_outline(pen, tint(patch), width: 1.3)
  }
}
