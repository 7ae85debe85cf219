// The pen-and-ink drawing that lies over the painting, from back to front.
import browser
import ../rules/kitchen { Kitchen }
import ../rules/point { sheet_size }
import ./customer
import ./drops
import ./flames
import ./ink { Pen, Shape }
import ./pans
import ./tinker

const beam: List<Shape> = [
  Shape("M16 14 Q450 10 884 15 L882 36 Q450 33 18 37 Z", fill: ink.wood),
  Shape("M60 23 q90 4 190 0 M330 28 q60 -5 150 -2 M590 22 q90 5 220 3 M536 24 a7 3 0 1 0 0.1 -1"),
]

pub fn draw(pen: Pen, kitchen: Kitchen) {
  seconds = F64(kitchen.room.tick) / 60.0
  clear(pen)
  for pan in kitchen.pans { pans.draw_chain(pen, pan.vessel) }
  ink.sketch(pen, beam, width: 1.4)
  tinker.draw_tinker(pen, kitchen.fire.at, kitchen.pans[0].vessel.at)
  customer.draw_customer(pen)
  flames.draw_fire(pen, kitchen.fire, seconds)
  for pan in kitchen.pans { pans.draw_pan(pen, pan, seconds) }
  for drop in kitchen.room.falling { drops.draw_falling(pen, drop) }
}

// Also fits the canvas to its place on the screen, so that lines are sharp.
fn clear(pen: Pen) {
  canvas = pen.canvas
  pixels = (F64(canvas.client_width) * window.device_pixel_ratio).to_int_clamped(1, 1800)
  if canvas.width != pixels or canvas.height != pixels {
    canvas.width = pixels
    canvas.height = pixels
  }

  scale = F64(pixels) / sheet_size
  pen.set_transform(scale, 0, 0, scale, 0, 0)
  pen.clear_rect(0, 0, sheet_size, sheet_size)
  pen.line_cap = :round
  pen.line_join = :round
}
