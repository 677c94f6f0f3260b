// A part of the picture that works as a button, for the pointer and the keyboard alike.
pub view Hotspot(label: Str, on.press, children: view(), ...g) {
  <g
    class="hotspot"
    role="button"
    tabindex="0"
    aria-label={label}
    on.click={on.press()}
    on.keydown.enter.prevent={on.press()}
    on.keydown.space.prevent={on.press()}
    ...
  >
    children()
  </g>
}
