// Puts the painting on two canvases: the wash on one, and over it the paper's grain and whatever
// solid things have fallen there. The wash is worked out on another core, so a sheet that's wet all
// over dries more slowly, but doesn't hold up the kitchen.
import browser
import worker
import ./drawing/drops
import ./drawing/ink { Pen }
import ./painting/pigment { Color, pigment_of }
import ./painting/wash { Wash, blank_sheet, cells_across }
import ./rules/noise { scatter }
import ./rules/point { Point, sheet_size }
import ./rules/stuff { Stuff }

const grain_tile = 256

data Puddle { at: Point, radius: F64, depth: F64, pigment: Color }

// These three are what the worker has yet to be told.
var is_sheet_new = false
var puddles: List<Puddle> = []
var has_time_passed = false

var is_soaking = false
var is_overdue = false

pub var has_paints = false
pub var pictures_shown = 0

pub live are_paints_late = @is_overdue and not @has_paints

pub fn lay_sheet(wash_pen: Pen, grain_pen: Pen) {
  @is_sheet_new = true
  @puddles = []
  wash_pen.clear_rect(0, 0, cells_across, cells_across)
  grain_pen.reset()
  scale = F64(grain_pen.canvas.width) / sheet_size
  grain_pen.scale(scale, scale)
  lay_grain(grain_pen)
}

fn lay_grain(pen: Pen) {
  var pixels = List<u8>()
  for index in 0..grain_tile * grain_tile {
    pixels.extend([110, 90, 60, u8((scatter(index, 8) * 17.0).to_int_clamped(0, 255))])
  }

  tile = OffscreenCanvas(grain_tile, grain_tile)
  tile_pen = tile.get_context("2d") else return
  tile_pen.put_image_data(ImageData(Uint8ClampedArray(pixels), grain_tile), 0, 0)
  pattern = pen.create_pattern(tile, "repeat") else return
  pen.fill_style = pattern
  pen.fill_rect(0, 0, sheet_size, sheet_size)
}

// Soup blooms, sticky things make a tight stain, and hard things just lie there.
pub fn stain(grain_pen: Pen, stuff: Stuff, at: Point) {
  if stuff.is_liquid() {
    @puddles.push(Puddle { at, radius: 17.0, depth: 1.35, pigment: pigment_of(stuff) * 0.8 })
  } else if stuff is :solder | :rivet | :barley {
    drops.draw_morsel(grain_pen, stuff, at, at.x + at.y)
  } else {
    @puddles.push(Puddle { at, radius: 9.0, depth: 0.7, pigment: pigment_of(stuff) * 1.6 })
  }
}

pub fn let_time_pass() { @has_time_passed = true }

// Keeps the wash up to date until its caller is stopped. Starting a worker takes a connection, so
// this tries until one starts, and that one then paints every sheet.
pub fn paint(wash_pen: Pen) {
  loop {
    if await worker.keep(() => blank_sheet()) is some(kept) { await keep_painting(kept, wash_pen) }
    await sleep(1s)
  }
}

// The paints usually take a moment, which isn't worth a notice.
task allow_for_the_paints {
  await sleep(2s)
  @is_overdue = true
}

fn keep_painting(take kept: worker.Kept<Wash>, wash_pen: Pen) {
  @has_paints = true
  on_exit(() => @has_paints = false)
  loop {
    @is_soaking = true
    is_new = replace(edit @is_sheet_new, false)
    fresh = replace(edit @puddles, [])
    should_advance = replace(edit @has_time_passed, false)
    pixels = await kept.run((edit wash) => soak(edit wash, is_new, fresh, should_advance))

    // The paper may have been changed meanwhile.
    if pixels is some(picture) and not @is_sheet_new { show(wash_pen, picture) }
    @is_soaking = false
    await until @is_sheet_new or @has_time_passed or not @puddles.is_empty()
  }
}

// Waits until every stain so far is on the canvas, however long the paints take to arrive.
pub fn catch_up() {
  await until @has_paints and not @is_sheet_new and @puddles.is_empty() and not @is_soaking
}

// Returns the new picture, or none if it hasn't changed.
fn soak(edit wash: Wash, is_new: Bool, fresh: [Puddle], should_advance: Bool) -> List<u8>? {
  if is_new { wash.wipe() }
  for puddle in fresh {
    wash.splash(puddle.at, puddle.radius, puddle.depth, puddle.pigment)
  }

  if wash.is_dry() and not is_new { return none }
  if should_advance { wash.advance() }
  wash.picture()
}

fn show(pen: Pen, pixels: [u8]) {
  pen.put_image_data(ImageData(Uint8ClampedArray(pixels), cells_across), 0, 0)
  @pictures_shown += 1
}
