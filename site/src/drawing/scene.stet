// The pen-and-ink drawing that lies over the painting, from back to front.
import browser
import ../rules/kitchen { Kitchen }
import ../rules/point { sheet_size }
import ./drops
import ./ink { Pen }

pub fn draw(pen: Pen, kitchen: Kitchen) {
  clear(pen)
  for drop in kitchen.room.falling { drops.draw_falling(pen, drop) }
}

// Also fits the canvas to its place on the screen, so that lines are sharp.
fn clear(pen: Pen) {
  canvas = pen.canvas
  pixels = (F64(canvas.client_width) * window.device_pixel_ratio).to_int_clamped(1, 1800)
  if canvas.width != pixels or canvas.height != pixels {
    canvas.width = pixels
    canvas.height = pixels
  }

  scale = F64(pixels) / sheet_size
  pen.set_transform(scale, 0, 0, scale, 0, 0)
  pen.clear_rect(0, 0, sheet_size, sheet_size)
  pen.line_cap = :round
  pen.line_join = :round
}
