// The customer, who waits on a very tall chair with his napkin already on.
import ../rules/aside { Mood }
import ../rules/lunch { Lunch }
import ../rules/pan { Pan, position_of }
import ../rules/point { Point }
import ../rules/spoon { flavors }
import ../rules/vessel { Vessel }
import ./drops
import ./ink { Pen, Shape }
import ./soup { soup_color }

const seat = Point { x: 806.0, y: 470.0 }
const fist = Point { x: 752.0, y: 409.0 }
const lips = Point { x: 760.0, y: 352.0 }

const skin = "#f4cdb2"
const coat = "#6c4660"

const chair: List<Shape> = [
  Shape("M-76 96 H48 v6 H-76 Z M-40 214 H50 v5 H-40 Z M-44 318 H54 v5 H-44 Z", fill: "#9a6a48"),
  Shape(
    "M-36 14 L-52 400 h7 L-29 14 Z M42 14 L54 400 h7 L49 14 L60 -124 a6 6 0 1 0 -7 0 Z",
    fill: "#9a6a48",
  ),
  Shape("M-44 5 H52 q6 6 0 12 H-44 q-6 -6 0 -12 Z", fill: "#b8504c"),
]

const legs: List<Shape> = [
  Shape("M30 -22 L-50 -26 Q-68 -24 -67 -6 L-60 78 H-42 L-38 5 H36 Z", fill: "#8d8c92"),
  Shape("M-56 -14 L-53 76 M-46 -4 L-47 76"),
  Shape("M-41 76 H-61 L-62 83 Q-86 86 -88 96 H-40 Z", fill: "#33292c"),
]

const body: List<Shape> = [
  Shape("M-20 -114 Q-62 -78 -50 -24 Q-10 -14 10 6 L44 4 Q58 -76 20 -116 Z", fill: coat),
  Shape(
    "M-24 -116 Q-56 -84 -50 -44 L-14 -36 Q0 -76 12 -114 Z M12 -114 l18 -12 l-2 12 l14 2 l-14 6 Z",
    fill: ink.linen,
  ),
  Shape("M-40 -68 Q-52 -76 -60 -68 Q-64 -58 -56 -52 Q-46 -50 -38 -54 Z", fill: skin),
  Shape("M34 -94 Q38 -50 12 -42 L-38 -50 L-38 -71 L4 -68 L10 -94", fill: coat),
  Shape("M-36 -72 h-7 v23 h7 Z", fill: ink.linen),
]

const head: List<Shape> = [
  Shape("M-32 -166 Q-42 -116 -10 -110 Q26 -108 26 -140 L22 -168 Z", fill: skin),
  Shape("M20 -150 q11 -8 13 2 q-1 11 -11 10", fill: skin),
  Shape("M-20 -148 L-48 -137 Q-38 -131 -24 -135", fill: skin),
  Shape("M-6 -159 a9 9 0 1 0 0.1 0 M2 -145 Q16 -124 8 -100"),
  Shape("M-30 -168 Q-34 -206 -4 -206 Q26 -206 22 -168 Z", fill: "#3f3a40"),
  Shape("M-30 -177 H22 v8 H-30 Z", fill: "#b8504c"),
  Shape("M-44 -172 Q-4 -164 36 -172 Q34 -162 -4 -162 Q-42 -162 -44 -172 Z", fill: "#3f3a40"),
]

// His eyebrows and his mouth.
table expression(mood: Mood) -> Str {
  :waiting  => "M-32 -158 h7 M-27 -123 h16"
  :pleased  => "M-32 -157 q3 -4 7 -1 M-29 -126 q11 11 22 -3 l3 1"
  :doubtful => "M-33 -159 l9 4 M-28 -121 q4 -5 8 -2 q4 3 10 -4"
  :appalled => "M-33 -156 l8 -4 M-27 -117 q0 -12 8 -12 q8 0 8 12 Z"
}

pub fn draw_chair_and_legs(pen: Pen) {
  ink.placed(pen, seat, 0.0, () => {
    ink.sketch(pen, chair, width: 1.5)
    ink.sketch(pen, legs, width: 1.8)
  })
}

pub fn draw_top_half(pen: Pen, mood: Mood) {
  ink.placed(pen, seat, 0.0, () => {
    ink.sketch(pen, body, width: 1.8)
    ink.sketch(pen, head, width: 1.6)
    for x in [-28.0, -8.0] { ink.dot(pen, Point(x, -151.0), 2.3, ink.ink) }
    ink.sketch(pen, [Shape(expression(mood))])
  })
}

// His spoon is telescopic, so he never has to leave his chair.
pub fn draw_spoon(pen: Pen, lunch: Lunch, pans: [Pan]) {
  vessel = pans[position_of(lunch.pan, pans)].vessel
  bowl = bowl_of_spoon(lunch.journey(), vessel)
  wrist = bowl_of_spoon(lunch.journey(), vessel, dips: false)
  elbow = Point(fist.x + (wrist.x - fist.x) * 0.3, wrist.y)
  ink.rod(pen, [fist + Point(0.0, 18.0), fist, elbow, wrist, bowl], ink.tin, 2.5)
  ink.trace_oval(pen, bowl, 15.0, 9.0, angle: max(1.0 - lunch.journey() * 3.0, 0.0) * 1.5)
  ink.fill_and_outline(pen, "#dfe3e4")
  if lunch.spoon.total() > 0 {
    ink.trace_oval(pen, bowl - Point(0.0, 1.0), 11.0, 5.5)
    ink.fill(pen, soup_color(lunch.spoon).css())
  }

  for index, stuff in flavors(lunch.spoon).filter(stuff => not stuff.is_liquid()) {
    drops.draw_morsel(pen, stuff, bowl + Point(F64(index % 3) * 6.0 - 5.0, -5.0), F64(index) + 0.6)
  }

  ink.trace_oval(pen, fist, 9.0, 9.0)
  ink.fill_and_outline(pen, skin)
}

// It goes to just above the pan and dips to the bottom, and then comes back the same way.
fn bowl_of_spoon(journey: F64, vessel: Vessel, dips: Bool = true) -> Point {
  home = if journey < 1.0 { fist + Point(-3.0, -42.0) } else { lips }
  above = vessel.at - Point(0.0, 30.0)
  out = 1.0 - (journey - 1.0).abs()
  if out < 0.65 { return between(home, above, out / 0.65) }
  if not dips { return above }
  between(above, Point(vessel.at.x, vessel.floor() - 16.0), (out - 0.65) / 0.35)
}

fn between(from: Point, to: Point, share: F64) -> Point { from + (to - from) * share }
