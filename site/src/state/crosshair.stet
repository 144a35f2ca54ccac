// The keyboard's pointer. The arrow keys move it, Enter clicks, and Space starts and ends a drag.
import ../rules/geometry { Peg }
import ./camera
import ./editor
import ./pointer

// How far it moves with Shift, in meters.
const stride = 10

var last_at: Peg? = none
var is_shown = false

pub live at = if @is_shown { @last_at } else { none }

table step_for(key: Str) -> (Int, Int)? {
  "ArrowUp"    => (0, -1)
  "ArrowDown"  => (0, 1)
  "ArrowLeft"  => (-1, 0)
  "ArrowRight" => (1, 0)
  else         => none
}

// It comes back where it was, unless the map has moved away from there.
pub fn show() {
  if @last_at is some(peg) and camera.is_in_view(peg.spot()) {
    move_to(peg)
  } else {
    move_to(camera.middle().peg())
  }
}

pub fn hide() {
  if not @is_shown { return }
  @is_shown = false
  _ = pointer.abandon_drag()
  pointer.leave()
}

fn move_to(peg: Peg) {
  (@last_at, @is_shown) = (peg, true)
  camera.bring_into_view(peg.spot())
  pointer.point_at(peg.spot())
}

// Returns whether it used the key. While it's hidden, the arrow keys are left to move the
// selection.
pub fn press(event: KeyEvent) -> Bool {
  step = step_for(event.key)
  is_button = event.key is "Enter" | " "
  if (step is none and not is_button) or event.ctrl or event.alt or event.meta { return false }
  peg = copy @at else {
    if step is not none and editor.selected is not none { return false }
    show()
    return true
  }

  if step is some((east, south)) {
    meters = if event.shift { stride } else { 1 }
    move_to(peg.shifted(east * meters, south * meters))
  } else if not event.repeat and not pointer.let_go(peg.spot()) {
    if event.key == "Enter" { pointer.click(peg.spot()) } else { pointer.grab(peg.spot()) }
  }

  true
}
