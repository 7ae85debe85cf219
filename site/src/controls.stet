// The buttons for everything that isn't done by hand.
import icons { Icon }
import ./workshop

pub view Controls() {
  <div class="controls">
    <button disabled={not workshop.has_spare_pan} on.click={workshop.hang_pan()}>
      <Icon name={icons.cooking_pot}/>"Hang a pan"
    </button>
    <button on.click={workshop.toggle_pause()}>
      if workshop.is_paused {
        <Icon name={icons.play}/>"Carry on"
      } else {
        <Icon name={icons.pause}/>"Pause"
      }
    </button>
  </div>
}
