// Start over's question can open under the finger that asked for it, where a second tap would
// answer it unread.
import browser

const time_to_notice = 1s

// Where the button was in the window, and when it was pressed.
data Asker { left: F64, top: F64, width: F64, height: F64, pressed_at: MonotonicTime }

var asker: Asker? = none
var is_second_tap = false

pub fn note_first_tap(press: PointerEvent) {
  @asker = Asker {
    left: press.client_x - press.x,
    top: press.client_y - press.y,
    width: press.width,
    height: press.height,
    pressed_at: Clock.monotonic(),
  }

  @is_second_tap = false
}

// This lasts as long as the task that calls it.
pub fn ignore_second_taps() {
  document.on_pointerdown(tap => judge(tap), capture: true)
  document.on_mousedown(tap => drop_if_second(tap), capture: true)
  document.on_click(tap => drop_if_second(tap), capture: true)
}

// This goes by where the finger came down, since the browser moves a click to the nearest button.
fn judge(tap: MouseEvent) {
  button = @asker else return
  @is_second_tap = Clock.monotonic() - button.pressed_at < time_to_notice
    and 0.0 <= tap.client_x - button.left < button.width
    and 0.0 <= tap.client_y - button.top < button.height
}

// It then neither takes the focus nor answers. A click that comes from a key has a detail of 0.
fn drop_if_second(tap: MouseEvent) {
  if not @is_second_tap or tap.detail == 0 { return }
  tap.prevent_default()
  tap.stop_propagation()
}
