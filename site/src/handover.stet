// The two dialogs that end a job: the question before he watches, and the receipt after.
import page
import widgets/dialog
import ./daybook
import ./keeping
import ./picture { Picture }
import ./printing
import ./receipt { Receipt }
import ./slip { Slip }
import ./workshop

pub view Question() {
  var should_tip = true

  // Pause is the one button that's left, and the countdown is on the sheet.
  fn accept() {
    workshop.hand_back(@should_tip)
    Window.focus("pause")
    if page.rect("#scene") is some(sheet) and sheet.y < 0.0 { Window.scroll_into_view("scene") }
  }

  <dialog.AlertDialog
    class="question"
    aria-labelledby="question"
    on.close={workshop.keep_mending()}
  >
    <h3 id="question">"Hand the saucepan back?"</h3>
    <p>"He'll watch it for ten seconds, taste the soup, and pay for the holes that held."</p>
    if workshop.kitchen.has_caught_soup() {
      <label>
        <input type="checkbox" checked={edit @should_tip}/>"Tip the caught soup back in"
      </label>
    }
    <div class="row">
      <button class="end" on.click={workshop.keep_mending()}>"Cancel"</button>
      <button class="primary" autofocus on.click={accept()}>"Hand it over"</button>
    </div>
  </dialog.AlertDialog>
}

pub view Settlement(receipt: Receipt) {
  var picture: Picture? = none
  var is_ready = false
  var is_entered = false
  var is_downloaded = false

  // The receipt waits for this, so whoever has seen it can leave at once and lose nothing.
  task write_up {
    @picture = await printing.take_picture()
    if @picture is some(painting) { @is_entered = await daybook.enter(receipt, painting) }
    if @is_entered { keeping.count_as_kept(keeping.snapshot) }
    @is_ready = true
  }

  // The kitchen has stopped, so the sheet is still just as the picture shows it.
  fn download(painting: Picture) {
    keeping.download(painting.full, keeping.snapshot)
    @is_downloaded = true
  }

  action close() {
    skip if running

    if not @is_entered and not @is_downloaded {
      detail = "It isn't in the daybook, and hasn't been downloaded."
      if not await dialog.confirm(
        "Lose this painting?",
        detail: detail,
        accept: "Lose it",
        is_destructive: true,
      ) {
        return
      }
    }

    workshop.take_next_job()
    Window.focus("scene")
  }

  // It steps aside for the question, since Escape would close both, and so ask again.
  if not @is_ready or close.running { return }

  // A stray press on the sheet mustn't close it, so it isn't a plain Dialog.
  <dialog.AlertDialog class="settlement" aria-label="Receipt" on.close={close()}>
    <Slip receipt={receipt} picture={@picture}/>
    <div class="row">
      if @is_entered {
        <p class="saving">"Entered in the daybook."</p>
      } else {
        <p class="saving failed" role="alert">
          "This receipt wasn't saved in the daybook. The browser's storage may be full."
        </p>
      }
      if @picture is some(painting) {
        <button on.click={download(painting)}>"Download the painting"</button>
      }
      <button class="primary" on.click={close()}>"Close"</button>
    </div>
  </dialog.AlertDialog>
}
