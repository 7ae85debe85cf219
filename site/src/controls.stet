// The buttons for everything that isn't done by hand.
import icons { Icon }
import widgets/dialog
import ./bell
import ./easel
import ./handover { Question, Settlement }
import ./keepsake { Keepsake }
import ./leaves { Leaves }
import ./workshop

fn ring() {
  bell.ring()
  workshop.ring_for_lunch()
}

fn ask_for_fresh_paper() {
  detail = "The painting on this one will be lost, unless you've kept it."
  if await dialog.confirm("Start a fresh sheet?", detail: detail, accept: "Change the paper") {
    workshop.lay_fresh_paper()
  }
}

fn ask_for_next_job() {
  detail = "These pans will go, and so will the painting, unless you've kept it."
  if await dialog.confirm("Start on another saucepan?", detail: detail, accept: "Bring it in") {
    workshop.take_next_job()
  }
}

pub view Controls() {
  live is_idle = workshop.is_handed_back

  <div class="controls">
    <button class="primary" disabled={@is_idle} on.click={ring()}>
      <Icon name={icons.concierge_bell}/>"Ring for lunch"
    </button>
    <button
      id="hang"
      disabled={@is_idle or not workshop.has_spare_pan}
      on.click={workshop.hang_pan()}
    >
      <Icon name={icons.cooking_pot}/>"Hang a pan"
    </button>
    <button id="pause" on.click={workshop.toggle_pause()}>
      if workshop.is_paused {
        <Icon name={icons.play}/>"Carry on"
      } else {
        <Icon name={icons.pause}/>"Pause"
      }
    </button>
    <button disabled={@is_idle} on.click={workshop.offer_saucepan()}>
      <Icon name={icons.hand_coins}/>"Hand it back"
    </button>
    <button disabled={@is_idle} on.click={workshop.read_daybook(true)}>
      <Icon name={icons.book_open}/>"Daybook"
    </button>
    <button
      class="keep"
      disabled={@is_idle or not easel.has_paints}
      on.click={workshop.admire(true)}
    >
      <Icon name={icons.image_down}/>"Keep the painting"
    </button>
    <button disabled={@is_idle} on.click={await ask_for_fresh_paper()}>"Fresh paper"</button>
    <button disabled={@is_idle} on.click={await ask_for_next_job()}>"Next saucepan"</button>
  </div>
  if workshop.is_admiring { <Keepsake/> }
  if workshop.is_reading { <Leaves/> }
  if workshop.stage is :asking { <Question/> }
  if workshop.stage is :billed(receipt) { <Settlement receipt={receipt}/> }
  <dialog.ConfirmDialog/>
}
