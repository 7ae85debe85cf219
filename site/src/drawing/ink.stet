// The few kinds of mark that the whole picture is made of.
import browser
import math { tau }
import ../rules/point { Point }

pub type Pen = CanvasRenderingContext2D

pub const ink = "#3a2c25"
pub const tin = "#aeb4b6"
pub const iron = "#5d5a5c"
pub const wood = "#c39a62"
pub const brass = "#dcae48"
pub const linen = "#fffdf6"

pub const typeface = "Palatino, Georgia, 'Liberation Serif', serif"

// An outline in SVG's path language. One with no fill is just a line.
pub data Shape { path: Text, fill: Text }

pub fn Shape.new(path: Str, fill: Str = "") -> Shape { Shape { path, fill } }

pub fn sketch(pen: Pen, shapes: [Shape], width: F64 = 2.0) {
  pen.stroke_style = ink
  pen.line_width = width
  for shape in shapes {
    path = Path2D(shape.path)
    if not shape.fill.is_empty() {
      pen.fill_style = shape.fill
      pen.fill(path, :nonzero)
    }

    pen.stroke(path)
  }
}

// Draws with the origin at a point, turned clockwise by `angle`.
pub fn placed(pen: Pen, at: Point, angle: F64, draw: fn()) {
  pen.save()
  pen.translate(at.x, at.y)
  pen.rotate(angle)
  draw()
  pen.restore()
}

pub fn stroke(pen: Pen, color: Str, width: F64) {
  pen.stroke_style = color
  pen.line_width = width
  pen.stroke()
}

pub fn fill(pen: Pen, color: Str) {
  pen.fill_style = color
  pen.fill()
}

pub fn fill_and_outline(pen: Pen, color: Str, width: F64 = 1.5) {
  fill(pen, color)
  stroke(pen, ink, width)
}

pub fn trace_line(pen: Pen, points: [Point]) {
  pen.begin_path()
  for point in points { pen.line_to(point.x, point.y) }
}

pub fn trace_oval(pen: Pen, at: Point, across: F64, down: F64, angle: F64 = 0.0) {
  pen.begin_path()
  pen.ellipse(at.x, at.y, across, down, angle, 0, tau)
}

pub fn dot(pen: Pen, at: Point, radius: F64, color: Str) {
  trace_oval(pen, at, radius, radius)
  fill(pen, color)
}

// A thick line with an inked edge.
pub fn rod(pen: Pen, points: [Point], color: Str, width: F64) {
  trace_line(pen, points)
  stroke(pen, ink, width + 3.5)
  stroke(pen, color, width)
}

// A tongue of flame that stands on a point, with its tip blown sideways by `lean`.
pub fn tongue(pen: Pen, foot: Point, width: F64, height: F64, lean: F64, color: Str) {
  (x, y) = (foot.x, foot.y)
  pen.begin_path()
  pen.move_to(x, y)
  pen.bezier_curve_to(
    x - width * 1.7,
    y - height * 0.1,
    x - lean,
    y - height * 0.6,
    x + lean,
    y - height,
  )
  pen.bezier_curve_to(
    x - lean + width * 0.4,
    y - height * 0.55,
    x + width * 1.7,
    y - height * 0.1,
    x,
    y,
  )
  fill(pen, color)
}
