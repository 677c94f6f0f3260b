// A part of the picture that works as a button, for the pointer and the keyboard alike.

// The key that last pressed a hotspot, until it's pressed afresh somewhere else.
var spent_key: Text? = none

pub view Hotspot(label: Str, on.press, children: view(), ...g) {
  fn press_by_key(event: KeyEvent) {
    if event.repeat { return }
    @spent_key = event.key

    // Otherwise `drop_spent_repeats` would take this for a press somewhere else.
    event.stop_propagation()
    on.press()
  }

  <g
    class="hotspot"
    role="button"
    tabindex="0"
    aria-label={label}
    on.click={on.press()}
    on.keydown.enter.prevent={press_by_key(event)}
    on.keydown.space.prevent={press_by_key(event)}
    ...
  >
    children()
  </g>
}

// A hotspot may go when it's pressed. A Space that's still held would then scroll the page, or
// press whichever button got the focus, so the page passes every key here.
pub fn drop_spent_repeats(event: KeyEvent) {
  if @spent_key != event.key { return }
  if event.repeat { event.prevent_default() } else { @spent_key = none }
}
