// Puts the painting on two canvases: the wash on one, and over it the paper's grain and whatever
// solid things have fallen there. The wash is worked out on another core, so a sheet that's wet all
// over dries more slowly, but doesn't hold up the kitchen.
import browser
import worker
import ./drawing/drops
import ./drawing/ink { Pen }
import ./painting/pigment { Color, pigment_of }
import ./painting/wash { Wash, blank_sheet, cells_across }
import ./rules/noise { scatter }
import ./rules/point { Point, sheet_size }
import ./rules/stuff { Stuff }

const grain_tile = 256

data Puddle { at: Point, radius: F64, depth: F64, pigment: Color }

// These two are what the worker has yet to be told.
var puddles: List<Puddle> = []
var has_time_passed = false

var has_paints = false
var is_soaking = false

pub var pictures_shown = 0

pub fn lay_sheet(grain_pen: Pen) {
  @puddles = []
  grain_pen.reset()
  scale = F64(grain_pen.canvas.width) / sheet_size
  grain_pen.scale(scale, scale)
  lay_grain(grain_pen)
}

fn lay_grain(pen: Pen) {
  var pixels = List<u8>()
  for index in 0..grain_tile * grain_tile {
    pixels.extend([110, 90, 60, u8((scatter(index, 8) * 17.0).to_int_clamped(0, 255))])
  }

  tile = OffscreenCanvas(grain_tile, grain_tile)
  tile_pen = tile.get_context("2d") else return
  tile_pen.put_image_data(ImageData(Uint8ClampedArray(pixels), grain_tile), 0, 0)
  pattern = pen.create_pattern(tile, "repeat") else return
  pen.fill_style = pattern
  pen.fill_rect(0, 0, sheet_size, sheet_size)
}

// Soup blooms, sticky things make a tight stain, and hard things just lie there.
pub fn stain(grain_pen: Pen, stuff: Stuff, at: Point) {
  if stuff.is_liquid() {
    @puddles.push(Puddle { at, radius: 17.0, depth: 1.35, pigment: pigment_of(stuff) * 0.8 })
  } else if stuff is :solder | :rivet | :barley {
    drops.draw_morsel(grain_pen, stuff, at, at.x + at.y)
  } else {
    @puddles.push(Puddle { at, radius: 9.0, depth: 0.7, pigment: pigment_of(stuff) * 1.6 })
  }
}

pub fn let_time_pass() { @has_time_passed = true }

// Shows a blank wash, and then keeps it up to date until its caller is stopped.
pub fn paint(wash_pen: Pen) {
  wash_pen.clear_rect(0, 0, cells_across, cells_across)
  var kept = await worker.keep(() => blank_sheet()) else panic("the paints couldn't be loaded")
  @has_paints = true
  on_exit(() => @has_paints = false)
  show(wash_pen, await kept.run((edit wash) => wash.picture()))
  loop {
    @is_soaking = false
    await until @has_time_passed or not @puddles.is_empty()
    @is_soaking = true
    fresh = replace(edit @puddles, [])
    should_advance = replace(edit @has_time_passed, false)
    if await kept.run((edit wash) => soak(edit wash, fresh, should_advance)) is some(pixels) {
      show(wash_pen, pixels)
    }
  }
}

// Waits until every stain so far is on the canvas, unless there are no paints to wait for.
pub fn catch_up() {
  await until not @has_paints or (@puddles.is_empty() and not @is_soaking)
}

// Returns the new picture, or none if it hasn't changed.
fn soak(edit wash: Wash, fresh: [Puddle], should_advance: Bool) -> List<u8>? {
  for puddle in fresh {
    wash.splash(puddle.at, puddle.radius, puddle.depth, puddle.pigment)
  }

  if wash.is_dry() { return none }
  if should_advance { wash.advance() }
  wash.picture()
}

fn show(pen: Pen, pixels: [u8]) {
  pen.put_image_data(ImageData(Uint8ClampedArray(pixels), cells_across), 0, 0)
  @pictures_shown += 1
}
