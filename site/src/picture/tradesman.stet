// The plumber himself. He's drawn facing right, with his middle at the origin.
import ./pipework { Copper, line_between }
import ./shift { Shift }

pub view Tradesman(shift: Shift) {
  if shift.loose_end() is some(end) { <Copper path={line_between(end, shift.position)}/> }
  <g class="plumber" class.busy={not shift.is_over()} transform={shift.position.translation()}>
    <radialGradient id="lamplight">
      <stop offset="0" stop-color="#ffe9a8" stop-opacity="0.75"/>
      <stop offset="1" stop-color="#ffe9a8" stop-opacity="0"/>
    </radialGradient>
    <circle cy="-4" r="42" fill="url(#lamplight)"/>
    <g class="inked" transform={if shift.facing == :left { "scale(-1 1)" } else { "scale(1 1)" }}>
      <path class="leg" d="M-6 6h5v9l3 3h-8z" fill="#35628f"/>
      <path class="leg other" d="M1 6h5v9l3 3h-8z" fill="#35628f"/>
      <rect x="-8" y="-8" width="16" height="17" rx="6" fill="#fffaf0"/>
      <path d="M-8 1h3v-8h2v4h6v-4h2v8h3v4q0 4-4 4h-8q-4 0-4-4z" fill="#4479ad"/>
      <circle cy="-15" r="8.5" fill="#f3c6a0"/>
      <path d="M1-16h.1M6-16h.1" stroke-width="1.8"/>
      <path d="M-2-10q6-6 12 0q-6 1-12 0z" fill="#eee" stroke-width="0.7"/>
      <path d="M-9-18q0-9 9-9q7 0 9 6l4 2z" fill="#e8a63c"/>
      <circle cx="6" cy="-24" r="2.8" fill="#fffbe0"/>
      <g class="wrench">
        <path d="M11 3l5-10q-3-5 2-8l1 5 4-3q2 6-4 7l-5 10z" fill="#c5cdd1"/>
        <path d="M4-2l8 2" stroke-width="5.5"/>
        <path d="M4-2l8 2" stroke="#f3c6a0" stroke-width="3.5"/>
      </g>
    </g>
  </g>
}
