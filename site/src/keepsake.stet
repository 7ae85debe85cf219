// The dialog in which a painting is looked over and downloaded.
import browser
import widgets/dialog
import ./drawing/print
import ./drawing/scene
import ./easel
import ./keeping
import ./notes { chief_ingredients }
import ./picture { Picture, as_png, blank_canvas, picture_of }
import ./rules/lunch { Lunch }
import ./workshop

live title = if workshop.painted.total() == 0 {
  "Nothing escaped"
} else {
  "Study in {chief_ingredients(workshop.painted)}"
}

live subtitle = "Soup on paper, {workshop.painted.total().with_noun("drop", "drops")}"

fn paint(canvas: HTMLCanvasElement, shows_workshop: Bool) {
  pen = canvas.get_context("2d") else return
  layers = [document.element("canvas#wash"), document.element("canvas#grain")]
  print.draw(pen, layers, @title, @subtitle, () => {
    if shows_workshop {
      scene.draw(pen, workshop.kitchen, workshop.lunch else Lunch(), workshop.hand.at)
    }
  })
}

// Waits for the last drops to soak in, including any that no frame has yet passed to the easel.
fn paint_in_full(canvas: HTMLCanvasElement, shows_workshop: Bool) {
  await until workshop.kitchen.room.reports.is_empty()
  await easel.catch_up()
  paint(canvas, shows_workshop)
}

// The painting as it stands, for the daybook and the receipt.
pub fn take_picture() -> Picture? {
  // No picture is made while a stain has yet to reach the canvas.
  claim before picture_of(_, _) { easel.catch_up returned _ }

  canvas = blank_canvas(print.width, print.height)
  await paint_in_full(canvas, false)
  await picture_of(canvas, @title)
}

pub view Keepsake() {
  var shows_workshop = false
  var has_failed = false

  task repaint {
    restart on @shows_workshop, easel.pictures_shown

    await next_draw()
    paint(document.element("canvas#print"), @shows_workshop)
  }

  fn download() {
    // No painting is downloaded while a stain has yet to reach the canvas.
    claim before Files.download(_) { easel.catch_up returned _ }

    canvas = document.element("canvas#print")
    await paint_in_full(canvas, @shows_workshop)
    printed = copy keeping.snapshot
    picture = await canvas.blob("image/png")
    @has_failed = picture is none
    if picture is some(blob) { keeping.download(as_png(blob, @title), printed) }
  }

  <dialog.Dialog class="keepsake" aria-label="Your painting" on.close={workshop.admire(false)}>
    <canvas
      id="print"
      width={print.width}
      height={print.height}
      role="img"
      aria-label="{@title}. {@subtitle}."
    ></canvas>
    if @has_failed {
      <p role="alert">"This browser couldn't make the picture into a file."</p>
    }
    <div class="row">
      <label><input type="checkbox" checked={edit @shows_workshop}/>"With the tinker in"</label>
      <button class="end" on.click={workshop.admire(false)}>"Close"</button>
      <button class="primary" autofocus on.click={await download()}>"Download"</button>
    </div>
  </dialog.Dialog>
}
