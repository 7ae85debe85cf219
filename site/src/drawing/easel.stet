// Puts the painting on two canvases: the wash on one, and over it the paper's grain and whatever
// solid things have fallen there.
import browser
import ../painting/pigment { pigment_of }
import ../painting/wash { Wash, blank_sheet, cells_across }
import ../rules/noise { scatter }
import ../rules/point { Point, sheet_size }
import ../rules/stuff { Stuff }
import ./drops
import ./ink { Pen }

const grain_tile = 256

pub type Easel { wash: Wash, wash_pen: Pen, grain_pen: Pen, has_changed: Bool = true }

pub fn Easel.new(wash_pen: Pen, grain_pen: Pen) -> Easel {
  grain_pen.reset()
  scale = F64(grain_pen.canvas.width) / sheet_size
  grain_pen.scale(scale, scale)
  lay_grain(grain_pen)
  Easel { wash: blank_sheet(), wash_pen, grain_pen }
}

fn lay_grain(pen: Pen) {
  var pixels = List<u8>()
  for index in 0..grain_tile * grain_tile {
    pixels.extend([110, 90, 60, u8((scatter(index, 8) * 17.0).to_int_clamped(0, 255))])
  }

  tile = OffscreenCanvas(grain_tile, grain_tile)
  tile_pen = tile.get_context("2d") else return
  tile_pen.put_image_data(ImageData(Uint8ClampedArray(pixels), grain_tile), 0, 0)
  pattern = pen.create_pattern(tile, "repeat") else return
  pen.fill_style = pattern
  pen.fill_rect(0, 0, sheet_size, sheet_size)
}

// Soup blooms, sticky things make a tight stain, and hard things just lie there.
pub fn Easel.stain(edit self, stuff: Stuff, at: Point) {
  @has_changed = true
  if stuff.is_liquid() {
    @wash.splash(at, 17.0, 1.35, pigment_of(stuff) * 0.8)
  } else if stuff is :solder | :rivet | :barley {
    drops.draw_morsel(@grain_pen, stuff, at, at.x + at.y)
  } else {
    @wash.splash(at, 9.0, 0.7, pigment_of(stuff) * 1.6)
  }
}

pub fn Easel.advance(edit self) {
  if @wash.is_dry() { return }
  @wash.advance()
  @has_changed = true
}

pub fn Easel.show(edit self) {
  if not @has_changed { return }
  @has_changed = false
  @wash_pen.put_image_data(ImageData(Uint8ClampedArray(@wash.picture()), cells_across), 0, 0)
}
