// Makes a print of the sheet as it stands, with its title, for the keepsake and for the receipt.
import browser
import ./drawing/print
import ./drawing/scene
import ./easel
import ./notes { chief_ingredients }
import ./picture { Picture, blank_canvas, picture_of }
import ./rules/lunch { Lunch }
import ./workshop

pub live title = if workshop.painted.total() == 0 {
  "Nothing escaped"
} else {
  "Study in {chief_ingredients(workshop.painted)}"
}

pub live subtitle = "Soup on paper, {workshop.painted.total().with_noun("drop", "drops")}"

pub fn draw(canvas: HTMLCanvasElement, shows_workshop: Bool) {
  pen = canvas.get_context("2d") else return
  layers = [document.element("canvas#wash"), document.element("canvas#grain")]
  print.draw(pen, layers, @title, @subtitle, () => {
    if shows_workshop {
      scene.draw(pen, workshop.kitchen, workshop.lunch else Lunch(), workshop.hand.at)
    }
  })
}

// Waits for the last drops to soak in, including any that no frame has yet passed to the easel.
pub fn draw_in_full(canvas: HTMLCanvasElement, shows_workshop: Bool) {
  await until workshop.kitchen.room.reports.is_empty()
  await easel.catch_up()
  draw(canvas, shows_workshop)
}

// The painting as it stands, for the daybook and the receipt.
pub fn take_picture() -> Picture? {
  // No picture is made while a stain has yet to reach the canvas.
  claim before picture_of(_, _) { easel.catch_up returned _ }

  canvas = blank_canvas(print.width, print.height)
  await draw_in_full(canvas, false)
  await picture_of(canvas, @title)
}
