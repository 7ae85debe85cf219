// The pen-and-ink drawing that lies over the painting, from back to front.
import browser
import ../rules/hand { Hand }
import ../rules/kitchen { Kitchen }
import ../rules/lunch { Lunch }
import ../rules/point { Point, sheet_size }
import ./customer
import ./drops
import ./flames
import ./ink { Pen, Shape }
import ./items
import ./pans
import ./patches
import ./soup { soup_color }
import ./tinker

const beam: List<Shape> = [
  Shape("M16 14 Q450 10 884 15 L882 36 Q450 33 18 37 Z", fill: ink.wood),
  Shape("M60 23 q90 4 190 0 M330 28 q60 -5 150 -2 M590 22 q90 5 220 3 M536 24 a7 3 0 1 0 0.1 -1"),
]

pub fn draw(pen: Pen, kitchen: Kitchen, lunch: Lunch, gaze: Point) {
  seconds = F64(kitchen.room.tick) / 60.0
  pen.line_cap = :round
  pen.line_join = :round
  for pan in kitchen.pans { pans.draw_chain(pen, pan.vessel) }
  ink.sketch(pen, beam, width: 1.4)
  tinker.draw_tinker(pen, kitchen.fire.at, gaze)
  customer.draw_chair_and_legs(pen)
  flames.draw_fire(pen, kitchen.fire, seconds)
  for pan in kitchen.pans {
    pans.draw_pan(pen, pan, seconds)
    color = soup_color(pan.soup)
    for spot in pan.spots { patches.draw_patch(pen, spot, color, seconds) }
  }

  // His top half is in front of the pans and the fire, so that his face always shows.
  customer.draw_top_half(pen, lunch.verdict?.aside.mood else :waiting)
  customer.draw_spoon(pen, lunch, kitchen.pans)
  for drop in kitchen.room.falling { drops.draw_falling(pen, drop) }
}

// A ring shows where a press would land, and the thing that's held tips toward it.
pub fn draw_hand(pen: Pen, hand: Hand, kitchen: Kitchen) {
  target = hand.target(kitchen).map(place => kitchen.pans[place.pan].spots[place.spot].at)
  radius = if target is none { 5.0 } else { 19.0 }
  ink.trace_oval(pen, target else hand.at, radius, radius)
  ink.stroke(pen, ink.linen, 4.5)
  ink.stroke(pen, "#9c2352", 2.0)
  ink.placed(pen, hand.at + Point(34.0, -30.0), if hand.is_pressed() { -0.6 } else { 0.0 }, () => {
    pen.translate(-24, -24)
    ink.sketch(pen, items.picture_of(hand.item), width: 1.5)
  })
}

// Also fits the canvas to its place on the screen, so that lines are sharp.
pub fn clear(pen: Pen) {
  canvas = pen.canvas
  pixels = (F64(canvas.client_width) * window.device_pixel_ratio).to_int_clamped(1, 1800)
  if canvas.width != pixels or canvas.height != pixels {
    canvas.width = pixels
    canvas.height = pixels
  }

  scale = F64(pixels) / sheet_size
  pen.set_transform(scale, 0, 0, scale, 0, 0)
  pen.clear_rect(0, 0, sheet_size, sheet_size)
}
