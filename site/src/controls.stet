// The buttons for everything that isn't done by hand.
import icons { Icon }
import ./bell
import ./workshop

fn ring() {
  bell.ring()
  workshop.ring_for_lunch()
}

pub view Controls() {
  <div class="controls">
    <button class="primary" on.click={ring()}>
      <Icon name={icons.concierge_bell}/>"Ring for lunch"
    </button>
    <button disabled={not workshop.has_spare_pan} on.click={workshop.hang_pan()}>
      <Icon name={icons.cooking_pot}/>"Hang a pan"
    </button>
    <button on.click={workshop.toggle_pause()}>
      if workshop.is_paused {
        <Icon name={icons.play}/>"Carry on"
      } else {
        <Icon name={icons.pause}/>"Pause"
      }
    </button>
  </div>
}
