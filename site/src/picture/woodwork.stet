// The walls, floors, doorways and roofs, cut open to show the hollows inside them.
import ../rules/grid { Plot }
import ../rules/house { House }
import ./layout { corner_of, floor_thickness, room_height, room_width, storey_height }

pub view Woodwork(house: House) {
  live plots = house.shell.rooms.keys()

  <defs>
    <pattern id="shingles" width="16" height="24" patternUnits="userSpaceOnUse">
      <rect width="16" height="24" fill="#b8505a"/>
      <path
        d="M0 3a8 8 0 0 0 16 0M-8 15a8 8 0 0 0 16 0a8 8 0 0 0 16 0"
        fill="none"
        stroke="#8f3a47"
        stroke-width="1.5"
      />
    </pattern>
    <pattern id="bricks" width="12" height="12" patternUnits="userSpaceOnUse">
      <rect width="12" height="12" fill="#74382f"/>
      <path d="M0 .5h12M0 6.5h12M3 0v6M9 6v6" stroke="#a9806d"/>
    </pattern>
    <pattern id="joists" width="28" height="10" patternUnits="userSpaceOnUse">
      <rect width="28" height="10" fill="#4d382e"/>
      <rect x="11" width="6" height="10" fill="#584135"/>
    </pattern>
  </defs>

  // Each layer is finished before the next, so that the hollows of neighboring rooms join up.
  <g class="inked">
    for plot in @plots key plot {
      if is_roofed(house, plot) { <Roof house={house} plot={plot}/> }
    }
  </g>
  <g class="inked" fill="#fbf0d9">
    for plot in @plots key plot {
      <Timber plot={plot} has_ceiling={is_ceiling_open(house, plot)} inset={0}/>
    }
  </g>
  <g fill="url(#joists)">
    for plot in @plots key plot {
      <Timber plot={plot} has_ceiling={is_ceiling_open(house, plot)} inset={3}/>
    }
  </g>
  <g class="inked">
    for plot in @plots key plot {
      if plot.storey == 0 { <Flagstones plot={plot}/> }
      if house.shell.has_room_beside(plot, :right) {
        <Doorway plot={plot} is_open={house.shell.doorways.has(plot.wall(:right))}/>
      }
    }
  </g>
}

fn is_roofed(house: House, plot: Plot) -> Bool {
  above = plot.above() else return true
  not house.shell.rooms.has(above)
}

// A roof hides the hollow under it, unless there's a pipe in there to show.
fn is_ceiling_open(house: House, plot: Plot) -> Bool {
  (left, right) = (plot.wall(:left), plot.wall(:right))
  not is_roofed(house, plot)
    or house.pipes.any(
      (spot, _) => left.across < spot.across < right.across and spot.level > left.level
    )
}

view Timber(plot: Plot, has_ceiling: Bool, inset: Int) {
  live half_wall = 11 - inset

  <g transform={corner_of(plot).translation()}>
    for middle in [0, room_width] {
      <rect
        x={middle - @half_wall}
        y={-room_height - inset - 1}
        width={2 * @half_wall}
        height={room_height + 3 * inset}
      />
    }
    if has_ceiling {
      <rect
        x={-@half_wall}
        y={inset - storey_height}
        width={room_width + 2 * @half_wall}
        height={floor_thickness - 2 * inset}
      />
    }
  </g>
}

// A roof has eaves where the house ends, and runs straight on where there's a room next door.
view Roof(house: House, plot: Plot) {
  live height = if is_ceiling_open(house, plot) { storey_height } else { room_height }
  live left_eave = if house.shell.has_room_beside(plot, :left) { 0 } else { 21 }
  live right_eave = if house.shell.has_room_beside(plot, :right) { 0 } else { 21 }
  live left_edge = if @left_eave == 0 { "M0-6V-68" } else { "M-18-6Q4-26 6-68" }
  live right_edge = if @right_eave == 0 { "H224V-6" } else { "H218Q220-26 242-6" }

  <g transform={corner_of(plot).plus(0.0, -F64(@height)).translation()}>
    if (plot.column + plot.storey) % 2 == 0 {
      <rect x="166" y="-94" width="22" height="30" fill="url(#bricks)"/>
      <rect x="162" y="-100" width="30" height="7" rx="2" fill="#fbf0d9"/>
    }
    <path d="{@left_edge}{@right_edge}z" fill="url(#shingles)"/>
    <rect y="-74" width={room_width} height="7" rx="2" fill="#fbf0d9"/>
    <rect
      x={-@left_eave}
      y="-9"
      width={@left_eave + room_width + @right_eave}
      height="9"
      rx="3"
      fill="#fbf0d9"
    />
    <circle cx="112" cy="-38" r="18" fill="#fbf0d9"/>
    <circle cx="112" cy="-38" r="12.5" fill="#ffdf8e"/>
    <path d="M112-50v24M100-38h24"/>
  </g>
}

view Flagstones(plot: Plot) {
  <g transform={corner_of(plot).translation()}>
    <rect x="-11" width={room_width + 22} height="6" fill="#b8ada0"/>
    for x in 17..room_width by 28 { <path d="M{x} 0v6"/> }
  </g>
}

// The doorway in a plot's right-hand wall, or the bricks that stand in its place.
view Doorway(plot: Plot, is_open: Bool) {
  <g
    class={if is_open { "doorway" } else { "bricked" }}
    transform={corner_of(plot).plus(F64(room_width), 0.0).translation()}
  >
    if is_open {
      <Door/>
    } else {
      <path d="M-11 0v-80a11 11 0 0 1 22 0V0z" fill="url(#bricks)"/>
    }
  </g>
}

pub view Door() {
  <path d="M-15 0v-80a15 15 0 0 1 30 0V0z" fill="#fbf0d9"/>
  <path d="M-10.5 0v-79a10.5 10.5 0 0 1 21 0V0z" fill="#5d9b94"/>
  <path d="M-5-52v-25a5 5 0 0 1 10 0v25zM-5-34h10v26h-10z" fill="#76b1a8" stroke="#3f7570"/>
  <circle cx="5.5" cy="-43" r="2.2" fill="#f5c74f"/>
}
