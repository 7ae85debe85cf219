// The fire in its basket.
import ../rules/fire { Fire }
import ../rules/noise { jitter, scatter }
import ../rules/point { Point }
import ./ink { Pen, Shape }

const basket: List<Shape> = [
  Shape(
    "M-78 -2 L-62 30 H62 L78 -2 M-52 0 L-42 30 M-26 0 L-21 30 M0 0 V30 M26 0 L21 30 M52 0 L42 30"
  ),
  Shape("M-84 -4 H84 V2 H-84 Z", fill: ink.iron),
]

pub fn draw_fire(pen: Pen, fire: Fire, seconds: F64) {
  ink.placed(pen, fire.at, 0.0, () => {
    draw_flames(pen, 9, 60.0, fire.height(), seconds)
    for number in 0..15 { draw_coal(pen, number, fire.strength) }
    ink.sketch(pen, basket, width: 2.6)
  })
}

// A row of tongues round the origin, tallest in the middle, and red outside and yellow within.
pub fn draw_flames(pen: Pen, count: Int, spread: F64, height: F64, seconds: F64) {
  layers = [
    (1.0, "rgb(232 74 40 / 0.62)"),
    (0.72, "rgb(250 150 36 / 0.8)"),
    (0.42, "rgb(255 226 110 / 0.9)"),
  ]
  for (size, color) in layers {
    for number in 0..count {
      aside = 2.0 * F64(number) / F64(count - 1) - 1.0
      phase = seconds * (6.0 + 4.0 * scatter(number, 30)) + F64(number) * 2.0 + size
      tall = height * size * (1.0 - 0.4 * aside * aside) * (1.0 + 0.16 * phase.sin())
      lean = tall * 0.12 * (phase * 0.7).cos()
      ink.tongue(pen, Point(aside * spread, 0.0), 4.0 + tall * 0.15, tall, lean, color)
    }
  }
}

fn draw_coal(pen: Pen, number: Int, strength: F64) {
  at = Point(F64(number - 7) * 8.6, if number % 2 == 0 { 5.0 } else { 20.0 })
  glow = min(strength, 1.0) * (0.3 + 0.7 * scatter(number, 31))
  ink.trace_oval(pen, at, 10.5, 8.5, angle: jitter(number, 32))
  ink.fill_and_outline(pen, "hsl({8.0 + 20.0 * glow} {15.0 + 80.0 * glow}% {28.0 + 30.0 * glow}%)")
}
