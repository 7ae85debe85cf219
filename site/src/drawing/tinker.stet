// The tinker, who sits on a stepladder and holds the fire on a pole. He has one expression.
import ../rules/point { Point }
import ./ink { Pen, Shape }

const seat = Point { x: 92.0, y: 470.0 }
const fist = Point { x: 66.0, y: -54.0 }

const skin = "#efc29c"
const shirt = "#7391b0"

const stepladder: List<Shape> = [
  Shape("M-34 104 H30 v6 H-34 Z M-42 204 H38 v6 H-42 Z M-50 304 H46 v6 H-50 Z", fill: ink.wood),
  Shape("M-32 14 L-64 400 h8 L-24 14 Z M22 14 L52 400 h8 L30 14 Z", fill: ink.wood),
  Shape("M-44 6 H40 v10 H-44 Z", fill: ink.wood),
]

const body: List<Shape> = [
  Shape(
    "M-34 -20 L52 -26 Q68 -24 67 -6 L62 74 L37 74 L36 6 L-28 6 Q-38 0 -34 -20 Z",
    fill: "#6d6a58",
  ),
  Shape("M44 -14 l15 1 l-1 16 l-15 -1 Z", fill: "#b0764e"),
  Shape("M36 72 H63 L64 82 Q92 82 92 100 H34 Z M34 95 H91", fill: "#54402f"),
  Shape("M-36 -14 Q-52 -84 -16 -118 L20 -116 Q42 -76 36 -24 Z", fill: shirt),
  Shape("M8 -98 L28 -98 Q40 -62 40 -27 L46 -26 L40 12 L-6 8 Q8 -40 8 -98 Z", fill: "#a26d42"),
  Shape("M10 -98 L2 -116 M2 -34 L-38 -30 q-14 -8 -12 2 q4 4 12 -2 q-10 8 -8 18"),
]

const head: List<Shape> = [
  Shape("M-20 -160 Q-28 -122 2 -112 Q34 -108 38 -136 L38 -166 Z", fill: skin),
  Shape("M-14 -150 q-12 -8 -14 3 q1 12 13 10", fill: skin),
  Shape("M2 -120 v2 M9 -117 v2 M17 -117 v2 M-5 -124 v2"),
  Shape(
    "M0 -153 h15 q-1 9 -8 9 q-7 0 -7 -9 Z M24 -153 h14 q0 9 -7 9 q-7 0 -7 -9 Z",
    fill: ink.linen,
  ),
  Shape(
    "M24 -136 Q6 -136 4 -118 Q14 -126 24 -124 Q34 -126 44 -119 Q44 -136 24 -136 Z",
    fill: "#b9b2a6",
  ),
  Shape("M21 -147 Q44 -144 42 -134 Q36 -128 19 -135", fill: "#e9a386"),
  Shape(
    "M-26 -156 Q-36 -186 0 -188 Q34 -188 42 -168 L58 -161 Q20 -162 -26 -156 Z",
    fill: "#80705a",
  ),
  Shape("M-22 -164 Q10 -170 42 -168 M-4 -188 q3 -5 7 0"),
]

const arm: List<Shape> = [
  Shape("M18 -62 L58 -61 Q64 -68 74 -63 Q80 -54 73 -46 Q62 -43 57 -48 L16 -44 Z", fill: skin),
  Shape("M-20 -98 Q-18 -52 4 -42 L26 -40 L28 -65 L12 -67 L4 -100 M18 -66 L16 -41", fill: shirt),
]

// Only his eyes move, to follow `gaze`.
pub fn draw_tinker(pen: Pen, fire: Point, gaze: Point) {
  ink.placed(pen, seat, 0.0, () => {
    ink.sketch(pen, stepladder, width: 1.5)
    ink.sketch(pen, body)
    ink.sketch(pen, head, width: 1.8)
    glance = ((gaze.x - seat.x) / 130.0).clamp(-4.0, 4.0)
    drop = ((gaze.y - seat.y + 150.0) / 150.0).clamp(-1.0, 2.5)
    for x in [7.0, 31.0] { ink.dot(pen, Point(x + glance, drop - 150.0), 2.4, ink.ink) }
    draw_pole(pen, fire - seat)
    ink.sketch(pen, arm)
  })
}

fn draw_pole(pen: Pen, fire: Point) {
  tip = fire + Point(if fire.x > fist.x { -82.0 } else { 82.0 }, 0.0)
  butt = fist + (fist - tip) * (60.0 / max(fist.distance_to(tip), 1.0))
  ink.rod(pen, [butt, tip], ink.wood, 3.5)
}
