// The painting as it's taken home: on a mount, with its title underneath.
import browser
import ../rules/point { sheet_size }
import ./ink { Pen }

pub const width = 2000
pub const height = 2140

const margin = 100.0
const scale = 2.0

// `overlay` draws on top of the painting, in the sheet's own units.
pub fn draw(pen: Pen, layers: [HTMLCanvasElement], title: Str, subtitle: Str, overlay: fn()) {
  pen.fill_style = ink.linen
  pen.fill_rect(0, 0, width, height)
  pen.save()
  pen.translate(margin, margin)
  pen.scale(scale, scale)
  pen.image_smoothing_quality = :high
  for layer in layers { pen.draw_image(layer, 0, 0, sheet_size, sheet_size) }
  overlay()
  pen.restore()
  letter(pen, title, "italic 60px", 2005.0)
  letter(pen, subtitle, "36px", 2068.0)
}

fn letter(pen: Pen, words: Str, style: Str, baseline: F64) {
  pen.font = "{style} {ink.typeface}"
  pen.text_align = :center
  pen.fill_style = ink.ink
  pen.fill_text(words, width / 2, baseline, max_width: sheet_size * scale)
}
