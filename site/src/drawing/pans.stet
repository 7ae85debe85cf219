// The battered pans, cut through the middle so that the soup shows.
import browser
import ../rules/noise { jitter, scatter }
import ../rules/pan { Pan }
import ../rules/point { Point }
import ../rules/spot { Spot, drop_volume }
import ../rules/vessel { Model, Vessel }
import ./ink { Pen, Shape }
import ./soup { draw_soup, soup_color }

data Finish { wall: Text, lining: Text }

table finish(model: Model) -> Finish {
  :saucepan => Finish { wall: "#9aa3a7", lining: "#dcdfdc" }
  :milk_pan => Finish { wall: "#c87d4c", lining: "#f0d5bb" }
  :skillet  => Finish { wall: "#6b686c", lining: "#bdb9b6" }
  :mug      => Finish { wall: "#4f74a8", lining: "#eef0ee" }
  :basin    => Finish { wall: "#7fa48c", lining: "#f3ecd4" }
}

const beam_bottom = 34.0

fn hook_of(vessel: Vessel) -> Point { vessel.at - Point(0.0, 22.0 + vessel.width() * 0.15) }

// The saucepan has a chain, and the others make do with string.
pub fn draw_chain(pen: Pen, vessel: Vessel) {
  hook = hook_of(vessel)
  if vessel.model != :saucepan {
    ink.trace_line(pen, [hook, Point(hook.x, beam_bottom)])
    return ink.stroke(pen, "#b39b76", 1.2)
  }

  for link in 0..((hook.y - beam_bottom) / 10.0).to_int_clamped(0, 100) + 1 {
    ink.trace_oval(
      pen,
      hook - Point(0.0, F64(link) * 10.0 + 3.0),
      if link % 2 == 0 { 3.6 } else { 0.6 },
      6.5,
    )
    ink.stroke(pen, ink.iron, 1.6)
  }
}

pub fn draw_pan(pen: Pen, pan: Pan, seconds: F64) {
  draw_handles(pen, pan.vessel)
  wall = wall_line(pan)
  draw_lining(pen, pan.vessel, wall)
  draw_soup(pen, pan, seconds)
  ink.rod(pen, wall, finish(pan.vessel.model).wall, 9.0)
  color = soup_color(pan.soup).css()
  for spot in pan.spots {
    on_spot(pen, spot, () => {
      draw_weather(pen, spot)
      if spot.bore > 0 { draw_hole(pen, spot, color) }
    })
  }
}

// Draws with x running along the tin, and y pointing out of the pan.
pub fn on_spot(pen: Pen, spot: Spot, draw: fn()) {
  ink.placed(pen, spot.at, (-spot.side.outward.x).atan2(spot.side.outward.y), draw)
}

// The wall has a lip at each end, and dents all the way round.
fn wall_line(pan: Pan) -> List<Point> {
  (left, right, rim) = (pan.vessel.left(), pan.vessel.right(), pan.vessel.at.y)
  var line: List<Point> = [Point(left - 7.0, rim - 4.0), Point(left, rim)]
  for spot in pan.spots {
    line.push(spot.at + spot.side.outward * (1.5 * jitter(spot.seed, 20)))
  }

  line + [Point(right, rim), Point(right + 7.0, rim - 4.0)]
}

fn draw_handles(pen: Pen, vessel: Vessel) {
  pen.begin_path()
  pen.move_to(vessel.left(), vessel.at.y)
  pen.quadratic_curve_to(
    vessel.at.x,
    2.0 * hook_of(vessel).y - vessel.at.y,
    vessel.right(),
    vessel.at.y,
  )
  ink.stroke(pen, ink.iron, 2.6)
  wall = finish(vessel.model).wall
  ink.placed(pen, Point(vessel.left(), vessel.at.y + 16.0), 0.0, () => match vessel.model {
    :saucepan => ink.sketch(pen, [
      Shape("M0 -7 L-44 -22 L-47 -12 L0 9 Z", fill: wall),
      Shape("M-40 -25 L-140 -60 Q-158 -56 -148 -38 L-47 -8 Z", fill: "#7a5338"),
      Shape("M-143 -50 a3 3 0 1 0 0.1 0 M-84 -40 l-6 19 M-90 -42 l-6 19 M-96 -44 l-4 19"),
    ])
    :mug => ink.sketch(pen, [Shape("M0 0 C-48 -8 -46 62 0 60 V52 C-34 52 -36 2 0 8 Z", fill: wall)])
    :basin => {}
    else => ink.sketch(pen, [Shape("M0 -6 L-78 -28 Q-92 -24 -83 -14 L0 5 Z", fill: wall)])
  })
}

// The far side of the pan, with its shadows and old scratches.
fn draw_lining(pen: Pen, vessel: Vessel, wall: [Point]) {
  ink.trace_line(pen, wall)
  pen.quadratic_curve_to(vessel.at.x, vessel.at.y - 22.0, wall[0].x, wall[0].y)
  ink.fill_and_outline(pen, finish(vessel.model).lining, width: 2.0)
  shade = pen.create_linear_gradient(vessel.left(), 0, vessel.right(), 0)
  shade.add_color_stop(0, "rgb(60 60 70 / 0.35)")
  shade.add_color_stop(0.6, "rgb(60 60 70 / 0)")
  shade.add_color_stop(1, "rgb(60 60 70 / 0.22)")
  pen.fill_style = shade
  pen.fill()
  for number in 0..vessel.model.across {
    offset =
      Point(vessel.width() * 0.4 * jitter(number, 21), vessel.height() * 0.85 * scatter(number, 22))
    ink.placed(pen, vessel.at + offset, jitter(number, 23), () => {
      ink.sketch(pen, [Shape("M-7 0 Q0 5 7 0 M-3 6 h6")], width: 0.5)
    })
  }
}

// Hot tin glows, and wet tin has beads on it.
fn draw_weather(pen: Pen, spot: Spot) {
  glow = min((spot.heat - 110.0) / 190.0, 0.9)
  if glow > 0.0 {
    pen.fill_style = "rgb(244 92 36 / {glow.to_fixed(2)})"
    pen.fill_rect(-10, -3, 20, 6)
  }

  if spot.wetness < 5.0 { return }
  for x in [-27.0, -15.0, 18.0] {
    radius = 1.0 + spot.wetness / (20.0 + x.abs())
    ink.trace_oval(pen, Point(x, 7.0), radius * 1.3, radius)
    ink.fill_and_outline(pen, "#d5e9ee", width: 0.7)
  }
}

fn draw_hole(pen: Pen, spot: Spot, color: Str) {
  half = 2.0 + 2.6 * F64(spot.bore)
  is_under_soup = spot.conditions().is_under_soup()
  pen.fill_style = if is_under_soup { color } else { ink.linen }
  pen.fill_rect(-half, -8, half * 2.0, 16)
  ink.sketch(pen, [Shape("M{-half} -7 l-1 5 l2 4 l-1 4 l-3 5 M{half} -7 l1 4 l-2 5 l1 4 l3 5")])
  if is_under_soup and spot.opening() > 0 {
    swell = spot.seepage / drop_volume
    ink.dot(pen, Point(0.0, 7.0 + 3.0 * swell), 2.5 + 2.0 * swell, color)
  }
}
