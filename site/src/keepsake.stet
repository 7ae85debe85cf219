// The dialog in which a painting is looked over and downloaded.
import browser
import widgets/dialog
import ./drawing/print
import ./easel
import ./keeping
import ./picture { as_png }
import ./printing
import ./workshop

pub view Keepsake() {
  var shows_workshop = false
  var has_failed = false

  task redraw {
    restart on @shows_workshop, easel.pictures_shown

    await next_draw()
    printing.draw(document.element("canvas#print"), @shows_workshop)
  }

  fn download() {
    // No painting is downloaded while a stain has yet to reach the canvas.
    claim before Files.download(_) { easel.catch_up returned _ }

    canvas = document.element("canvas#print")
    await printing.draw_in_full(canvas, @shows_workshop)
    printed = copy keeping.snapshot
    picture = await canvas.blob("image/png")
    @has_failed = picture is none
    if picture is some(blob) { keeping.download(as_png(blob, printing.title), printed) }
  }

  <dialog.Dialog class="keepsake" aria-label="Your painting" on.close={workshop.admire(false)}>
    <canvas
      id="print"
      width={print.width}
      height={print.height}
      role="img"
      aria-label="{printing.title}. {printing.subtitle}."
    ></canvas>
    if @has_failed {
      <p role="alert">"This browser couldn't make the picture into a file."</p>
    }
    <div class="row">
      <label><input type="checkbox" checked={edit @shows_workshop}/>"With the tinker in"</label>
      <button class="end" on.click={workshop.admire(false)}>"Close"</button>
      <button class="primary" autofocus on.click={await download()}>"Download"</button>
    </div>
  </dialog.Dialog>
}
