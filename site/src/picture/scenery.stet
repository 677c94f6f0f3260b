// The nursery table that the house stands on, and the base that hides its sewer.
import ./layout { site_width }

pub view Scenery() {
  <defs>
    <pattern id="nursery" width="120" height="120" patternUnits="userSpaceOnUse">
      <rect width="120" height="120" fill="#cfe3df"/>
      <rect width="60" height="120" fill="#d8e9e4"/>
      <path
        d="M30 22l3 6 6 2-6 2-3 6-3-6-6-2 6-2zM90 82l3 6 6 2-6 2-3 6-3-6-6-2 6-2z"
        fill="#f1f7f0"
      />
    </pattern>
    <pattern id="earth" width="96" height="56" patternUnits="userSpaceOnUse">
      <rect width="96" height="56" fill="#3f2e28"/>
      <path
        d="M12 12h8M58 20h3M80 42h9M34 44h2"
        stroke="#503c33"
        stroke-width="6"
        stroke-linecap="round"
      />
    </pattern>
  </defs>

  // These reach far past the house, so that they fill a window of any shape.
  <rect x="-4000" y="-4000" width="9000" height="4200" fill="url(#nursery)"/>
  <rect x="-4000" y="150" width="9000" height="4000" fill="#d2a674"/>
  <path d="M-4000 150h9000M-4000 232h9000M-4000 330h9000" stroke="#bb8d5b" stroke-width="3"/>
  <g class="inked">
    <CottonReel/>
    <ToyBlock/>
    <Base/>
    <Tree x={-36}/>
    <Tree x={site_width + 36}/>
  </g>
}

view Base() {
  <rect x="-72" y="196" width={site_width + 144} height="18" rx="9" fill="#0002" stroke="none"/>
  <rect x="-60" y="-2" width={site_width + 120} height="208" rx="8" fill="#f6e7c8"/>
  <rect x="-48" y="0" width={site_width + 96} height="194" rx="4" fill="url(#earth)"/>
  <rect x="-66" y="-8" width={site_width + 132} height="10" rx="5" fill="#7fa86b"/>
  <g fill="#503c33" stroke="#6d564a" stroke-width="2">
    <circle cx="96" cy="112" r="17"/>
    <path d="M91 107h1m8 0h1m0 10h-1m-8 0h-1" stroke-width="4"/>
    <path d="M1010 112a9 9 0 1 1 0-.1h38v9m-10-9v7" fill="none" stroke-width="4"/>
  </g>
}

view Tree(x: Int) {
  <g transform="translate({x} -8)">
    <rect x="-2.5" y="-44" width="5" height="32" fill="#8a5a3a"/>
    <path d="M-11-16h22l-3 16h-16z" fill="#c96f4a"/>
    <circle cy="-52" r="18" fill="#6d9c5f"/>
    <circle cy="-80" r="12" fill="#83b070"/>
  </g>
}

view CottonReel() {
  <g transform="translate(-170 196)">
    <rect x="-52" y="-150" width="104" height="136" fill="#c95d63"/>
    for turn in 0..10 { <path d="M-52 {turn * 13 - 142}l104 6" stroke="#a9444d"/> }
    <rect x="-66" y="-168" width="132" height="20" rx="8" fill="#ecd0a0"/>
    <rect x="-66" y="-18" width="132" height="20" rx="8" fill="#ecd0a0"/>
  </g>
}

view ToyBlock() {
  <g transform="translate({site_width + 100} 48)">
    <rect width="150" height="150" rx="10" fill="#ecd0a0"/>
    <g fill="none" stroke="#4f86a8">
      <rect x="14" y="14" width="122" height="122" rx="5" stroke-width="7"/>
      <path d="M56 112V40h22a21 21 0 0 1 0 42H56" stroke-width="14"/>
    </g>
  </g>
}
