// The pipes, the trap that they all lead to, and the sewer beyond it.
import ../rules/grid { Spot, trap }
import ../rules/plumber { Pipes }
import ./layout { Point, point_of, site_width }

pub fn line_between(from: Point, to: Point) -> Text { "M{from.coordinates()}L{to.coordinates()}" }

pub fn path_of(pipes: Pipes) -> Text {
  pipes.map((from, to) => line_between(point_of(from), point_of(to))).join("")
}

// The spots where two or more pipes meet.
fn junctions(pipes: Pipes) -> List<Spot> {
  var inlets = Map<Spot, Int>()
  for _, to in pipes { inlets.get_or_insert(to, 0) += 1 }
  inlets.retain((_, count) => count > 1)
  inlets.keys()
}

// A pipe that no other feeds was laid for a fixture's drain.
fn tops(pipes: Pipes) -> List<Spot> {
  fed = Set.of(pipes.values())
  pipes.keys().filter(spot => not fed.has(spot))
}

// Each top gets a stub up through the floorboards.
fn stubs(spots: [Spot]) -> Text {
  spots.map(point_of).map(top => line_between(top.plus(0.0, -6.0), top)).join("")
}

fn only(pipes: Pipes, is_wanted: fn(Spot) -> Bool) -> Pipes {
  var wanted = copy pipes
  wanted.retain((spot, _) => is_wanted(spot))
  wanted
}

// `pipes` are those that have been laid so far, and `wet_pipes` may have more.
pub view Pipework(pipes: Pipes, wet_pipes: Pipes) {
  live wet = only(pipes, spot => wet_pipes.has(spot))
  live dry = only(pipes, spot => not wet_pipes.has(spot))
  live drains = tops(pipes).filter(spot => wet_pipes.has(spot))
  live unused_tops = tops(@dry)

  <g class="stubs">
    <Tarnished path={stubs(@unused_tops)}/>
    <Copper path={stubs(@drains)}/>
  </g>
  <g class="pipes">
    <Tarnished path={path_of(@dry)}/>
    for spot in @unused_tops key spot { <Cap spot={spot}/> }
    <Copper path={path_of(@wet)}/>
    for spot in junctions(pipes) key spot {
      is_dry = if spot == trap { wet_pipes.is_empty() } else { not wet_pipes.has(spot) }
      <circle
        class="inked"
        r="5.5"
        fill={if is_dry { "#8f8b84" } else { "#f0c05a" }}
        transform={point_of(spot).translation()}
      />
    }
  </g>
}

view Tarnished(path: Str) {
  <g fill="none" stroke-linecap="round">
    <path d={path} stroke="#2b1a14" stroke-width="9"/>
    <path class="tarnished" d={path} stroke="#7d7a73" stroke-width="6.5"/>
  </g>
}

view Cap(spot: Spot) {
  <path
    class="cap inked"
    d="M-10-2v-6q0-5 5-5h10q5 0 5 5v6z"
    fill="#b4b8b6"
    transform={point_of(spot).translation()}
  />
}

pub view Copper(path: Str) {
  <g fill="none" stroke-linecap="round">
    <path d={path} stroke="#2b1a14" stroke-width="9"/>
    <path class="copper" d={path} stroke="#dd8546" stroke-width="6.5"/>
    <path d={path} stroke="#ffc898" stroke-width="1.6" transform="translate(-1 -1.2)"/>
  </g>
}

// The trap is a glass jar with a sieve in it, which holds a ring and lets the water fall through.
pub view Trap() {
  <g class="inked">
    <rect class="sewer" x="-48" y="160" width={site_width + 96} height="26" fill="#66767a"/>
    <rect x="-47" y="165" width={site_width + 94} height="3" fill="#8b9b9d" stroke="none"/>
    for x in 0..=site_width by 160 {
      <rect x={x - 5} y="157" width="10" height="32" rx="2" fill="#77888b"/>
    }
    <g class="trap" transform={point_of(trap).translation()}>
      <rect x="-6" y="44" width="12" height="19" fill="#77888b"/>
      <rect x="-19" y="8" width="38" height="38" rx="8" fill="#7cbfc966" stroke="#cdeef0"/>
      <path d="M-13 16v14" stroke="#fffa" stroke-width="2.5"/>
      <path d="M-16 39h32" stroke="#e8eef0" stroke-width="2" stroke-dasharray="1 3.5"/>
      <path d="M-8 0h16l8 6v5h-32v-5z" fill="#f0c05a"/>
      <rect x="-14" y="44" width="28" height="6" rx="2" fill="#f0c05a"/>
      <text class="signwriting" x="-56" y="36">"Trap"</text>
      <text class="signwriting" y="80">"Sewer"</text>
    </g>
  </g>
}
