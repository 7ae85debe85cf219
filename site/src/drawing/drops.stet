// Single drops, as they look in the air, in the soup and where they've fallen.
import ../painting/pigment { color_of }
import ../rules/point { Point }
import ../rules/room { Drop }
import ../rules/stuff { Stuff }
import ./ink { Pen, Shape }

pub fn draw_falling(pen: Pen, drop: Drop) {
  (at, velocity) = (drop.motion.at, drop.motion.velocity)
  if not drop.stuff.is_liquid() {
    bounce = Point(0.0, F64(drop.motion.skitter % 4) * 1.5)
    return draw_morsel(pen, drop.stuff, at + bounce, (at.x + at.y) / 17.0)
  }

  // A drip has the shape of a flame, with its tip trailing behind it.
  ink.placed(pen, at, (-velocity.x).atan2(velocity.y), () => {
    ink.tongue(
      pen,
      Point(0.0, 4.0),
      5.4,
      10.0 + velocity.length() * 1.6,
      0.0,
      color_of(drop.stuff).css(),
    )
    ink.stroke(pen, "rgb(58 44 37 / 0.55)", 0.9)
  })
}

pub fn draw_morsel(pen: Pen, stuff: Stuff, at: Point, angle: F64) {
  color = color_of(stuff).css()
  match stuff {
    :rivet => ink.placed(pen, at, angle, () => {
      ink.sketch(pen, [Shape("M-2 -2 V7 H2 V-2 M-6 -2 Q0 -10 6 -2 Z", fill: color)], width: 1.0)
    })
    :leek => {
      ink.trace_oval(pen, at, 7.5, 5.5, angle: angle)
      ink.fill(pen, "#f1f5d2")
      ink.stroke(pen, "#7fa23c", 2.0)
      ink.trace_oval(pen, at, 3.5, 2.4, angle: angle)
      ink.stroke(pen, color, 1.2)
    }
    else => {
      ink.trace_oval(pen, at, if stuff == :barley { 5.0 } else { 3.8 }, 3.1, angle: angle)
      ink.fill_and_outline(pen, color, width: 0.9)
      if stuff is :solder | :sugar | :pitch { ink.dot(pen, at - Point(1.0, 1.0), 1.1, ink.linen) }
    }
  }
}
