// The two dialogs that end a job: the question before he watches, and the receipt after.
import widgets/dialog
import ./keepsake
import ./picture { Picture }
import ./receipt { Receipt }
import ./slip { Slip }
import ./workshop

pub view Question() {
  var should_tip = true

  // Pause is the one button that's left, and the countdown is on the sheet.
  fn accept() {
    workshop.hand_back(@should_tip)
    Window.focus("pause")
    Window.scroll_into_view("scene")
  }

  <dialog.AlertDialog
    class="question"
    aria-labelledby="question"
    on.close={workshop.keep_mending()}
  >
    <h3 id="question">"Hand the saucepan back?"</h3>
    <p>"He'll watch it for ten seconds, taste the soup, and pay for the holes that held."</p>
    if workshop.kitchen.has_caught_soup() {
      <label>
        <input type="checkbox" checked={edit @should_tip}/>"Tip the caught soup back in"
      </label>
    }
    <div class="row">
      <button class="end" on.click={workshop.keep_mending()}>"Cancel"</button>
      <button class="primary" autofocus on.click={accept()}>"Hand it over"</button>
    </div>
  </dialog.AlertDialog>
}

pub view Settlement(receipt: Receipt) {
  var picture: Picture? = none
  var is_ready = false

  task write_up {
    @picture = await keepsake.take_picture()
    @is_ready = true
  }

  fn download(painting: Picture) {
    Files.download(painting.full)
    keepsake.count_as_kept()
  }

  fn close() {
    workshop.take_next_job()
    Window.focus("scene")
  }

  if not @is_ready { return }

  // A stray press on the sheet mustn't close it, so it isn't a plain Dialog.
  <dialog.AlertDialog class="settlement" aria-label="Receipt" on.close={close()}>
    <Slip receipt={receipt} picture={@picture}/>
    <div class="row">
      if @picture is some(painting) {
        <button on.click={download(painting)}>"Download the painting"</button>
      }
      <button class="primary end" on.click={close()}>"Close"</button>
    </div>
  </dialog.AlertDialog>
}
