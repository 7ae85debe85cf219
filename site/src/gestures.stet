// Turns the pointer and the keys into movements of the tinker's hand.
import ./rules/point { Point, sheet_size }
import ./workshop

const key_step = 20.0

// The pointer that's pressing. A second finger is ignored until this one lifts.
var pressing: Int? = none

// The hand is only drawn while the pointer is over the sheet, the keys are moving it, or it's
// pointing out a hole.
pub var shows_hand = false

fn is_ignored(event: PointerEvent) -> Bool { @pressing is some(id) and id != event.id }

pub fn pointer_moved(event: PointerEvent) {
  if is_ignored(event) { return }
  @shows_hand = true
  workshop.move_hand(Point(event.x, event.y) * (sheet_size / event.width))
}

pub fn pointer_pressed(event: PointerEvent) {
  if is_ignored(event) or event.button != 0 { return }
  pointer_moved(event)
  @pressing = event.id
  workshop.press()
}

pub fn pointer_lifted(event: PointerEvent) {
  if @pressing != some(event.id) { return }
  @pressing = none
  workshop.lift()
}

pub fn pointer_lost(event: PointerEvent) {
  if not is_ignored(event) { interrupt() }
}

// Shows the hand at a place on the sheet, unless it's busy.
pub fn point_out(at: Point) {
  if workshop.hand.is_pressed() { return }
  @shows_hand = true
  workshop.move_hand(at)
}

pub fn stop_pointing() {
  if not workshop.hand.is_pressed() { @shows_hand = false }
}

pub fn interrupt() {
  @pressing = none
  @shows_hand = false
  workshop.let_go()
}

pub fn key_pressed(event: KeyEvent) {
  if event.alt or event.ctrl or event.meta { return }
  match event.key {
    "ArrowLeft" => nudge(-key_step, 0.0)
    "ArrowRight" => nudge(key_step, 0.0)
    "ArrowUp" => nudge(0.0, -key_step)
    "ArrowDown" => nudge(0.0, key_step)
    " " | "Enter" => if not event.repeat { workshop.press() }
    else => return
  }

  @shows_hand = true
  event.prevent_default()
}

pub fn key_lifted(event: KeyEvent) {
  if event.key is " " | "Enter" { workshop.lift() }
}

fn nudge(x: F64, y: F64) { workshop.move_hand(workshop.hand.at + Point(x, y)) }

// A button or a key that's let go in another window is never reported.
task let_go_on_blur {
  loop {
    await Window.wait_for(["blur"])
    interrupt()
  }
}
