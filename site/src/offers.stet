// The places where the chosen tool can be used, each with the plumber's quote.
import ./camera
import ./game
import ./picture/hotspot { Hotspot }
import ./picture/interiors { Interior }
import ./picture/layout { corner_of, placement_of, room_height, room_width }
import ./picture/occupant { in_two_lines }
import ./picture/pipework { path_of }
import ./picture/woodwork { Door }
import ./rules/grid { Plot }
import ./rules/quote { Quote, quote_for }
import ./rules/rooms { Kind, Room }
import ./tray

// A tag in a built room or a doorway goes this near the floor, to be clear of the dolls' bubbles.
const low_tag = -16

pub view Offers() {
  if game.job.commission() is not none { <Blueprint/> }

  tool = tray.tool else return

  match tool {
    // The key keeps the focus in its column, so that Enter goes on stacking rooms.
    :room(kind) => for plot in game.free_plots key plot.column {
      <RoomOffer room={Room { plot, kind, side: tray.side }}/>
    }
    :refit(kind) => for built in game.house.rooms() key built.plot {
      room = refitted(built, kind)
      if game.job.allows(game.house, :refit(room)) { <RefitOffer room={room}/> }
    }
    :bricks => for plot in game.house.shell.rooms.keys() key plot {
      if game.house.allows(:brick_up(plot)) { <BrickOffer plot={plot}/> }
    }
    :hammer => for plot in game.knockable_walls key plot { <KnockOffer plot={plot}/> }
  }
}

// Whether a large tag reaches the upper half of this room, where its doll's small bubble would go.
pub fn has_tag_overhead(built: Room) -> Bool {
  if game.is_ring_lost { return false }
  tool = tray.tool else return false
  match tool {
    :room(kind) => {
      plot = built.plot.above() else return false
      game.free_plots.has(plot)
        and quote_for(game.house, :add(Room { plot, kind, side: tray.side })).phrases().size > 1
    }
    :refit(kind) => {
      room = refitted(built, kind)
      game.job.allows(game.house, :refit(room)) and quote_for(game.house, :refit(room)).stranded > 0
    }
    :bricks => mends(built.plot) or (built.plot.beside(:left) is some(left) and mends(left))
    :hammer => false
  }
}

fn mends(doorway: Plot) -> Bool { quote_for(game.house, :brick_up(doorway)).mended > 0 }

// The plots of a commission that have nothing to stand on yet.
view Blueprint() {
  for plot in game.job.plots() key plot {
    if game.house.shell.rooms.has(plot) or game.free_plots.has(plot) { continue }
    <g opacity="0.75" transform={corner_of(plot).translation()}><EmptyPlot plot={plot}/></g>
  }
}

view EmptyPlot(plot: Plot) {
  <rect
    class="outline"
    x="16"
    y={2 - room_height}
    width={room_width - 32}
    height={room_height - 14}
    rx="12"
  />
  <text class="plot-name" x="38" y="-113">{plot.name()}</text>
  for i, wish in game.job.wishes() key i {
    if wish is :room_on(kind, wanted) and wanted == plot {
      // Large tags fill the plot, so this goes above it.
      y = if camera.is_far_off { -138 } else { -17 }
      <text class="plot-name" x="112" y={y}>"{kind.name} wanted"</text>
    }
  }
}

view RoomOffer(room: Room) {
  live quote = quote_for(game.house, :add(room))

  <g class="offer" data-plot={room.plot.name()}>
    <g class="preview">
      <g opacity="0.8" transform={placement_of(room)}><Interior kind={room.kind}/></g>
      <PlannedPipes quote={@quote}/>
    </g>
    <Hotspot
      label="Build on {room.plot.name()}"
      aria-description={@quote.words()}
      transform={corner_of(room.plot).translation()}
      on.press={game.make(:add(room))}
    >
      <EmptyPlot plot={room.plot}/>
      if camera.is_far_off {
        is_short = @quote.phrases().flat_map(lines_of).size == 1
        if is_short { <Plus/> }
        <LargeTags quote={@quote} x={112} top={if is_short { -68 } else { -98 }}/>
      } else {
        if @quote.phrases().size == 1 { <Plus/> }
        <PriceTags quote={@quote} x={112} y={-52}/>
      }
    </Hotspot>
  </g>
}

view Plus() {
  <path class="plus" d="M112-104v28M98-90h28"/>
}

// A room that's already of the chosen kind is mirrored, whatever Flip says.
fn refitted(built: Room, kind: Kind) -> Room {
  if built.kind == kind { mirrored(built) } else { Room { ..built, kind, side: tray.side } }
}

fn mirrored(room: Room) -> Room { Room { ..room, side: room.side.opposite() } }

view RefitOffer(room: Room) {
  // A room that has just been picked is offered again, to be mirrored. That preview would hide what
  // the pick did, so it waits until the pointer or the focus has been away.
  var just_made: Room? = none
  live quote = quote_for(game.house, :refit(room))

  <g class="offer" data-plot={room.plot.name()}>
    if @just_made != mirrored(room) {
      <g class="preview">
        // The walls are cut off, to leave their doorways and pipes in sight.
        <g transform={placement_of(room)}>
          <svg x="11" y="-132" width="202" height="132" viewBox="11 -132 202 132">
            <Interior kind={room.kind}/>
          </svg>
        </g>
        <PlannedPipes quote={@quote}/>
      </g>
    }
    <Hotspot
      label="Refit {room.plot.name()}"
      aria-description={@quote.words()}
      transform={corner_of(room.plot).translation()}
      on.press={
        @just_made = room
        game.make(:refit(room))
      }
      on.pointerleave={@just_made = none}
      on.blur={@just_made = none}
    >
      <rect
        class="room-outline"
        x="14"
        y={3 - room_height}
        width={room_width - 28}
        height={room_height - 6}
        rx="10"
      />
      if camera.is_far_off {
        <LargeTags quote={@quote} x={112} top={if @quote.stranded > 0 { -154 } else { -52 }}/>
      } else {
        <PriceTags quote={@quote} x={112} y={low_tag}/>
      }
    </Hotspot>
  </g>
}

view BrickOffer(plot: Plot) {
  live quote = quote_for(game.house, :brick_up(plot))

  <g class="offer" data-plot={plot.name()}>
    <g class="preview"><PlannedPipes quote={@quote}/></g>
    <Hotspot
      label="Brick up the doorway right of {plot.name()}"
      aria-description={@quote.words()}
      transform={corner_of(plot).plus(F64(room_width), 0.0).translation()}
      on.press={game.make(:brick_up(plot))}
    >
      <DoorOutline/>
      <path class="preview" d="M-13 0v-80a13 13 0 0 1 26 0V0z" fill="url(#bricks)"/>
      if @quote.mended > 0 and camera.is_far_off {
        <LargeTags quote={@quote} x={0} top={-160}/>
      } else if @quote.mended > 0 {
        <PriceTags quote={@quote} x={0} y={low_tag}/>
      }
    </Hotspot>
  </g>
}

// It costs nothing and needs no plumber, so it has no quote.
view KnockOffer(plot: Plot) {
  <g class="offer knock" data-plot={plot.name()}>
    <Hotspot
      label="Knock through the wall right of {plot.name()}"
      transform={corner_of(plot).plus(F64(room_width), 0.0).translation()}
      on.press={game.make(:knock_through(plot))}
    >
      <DoorOutline/>
      <g class="preview inked"><Door/></g>
    </Hotspot>
  </g>
}

view DoorOutline() {
  <rect class="door-outline" x="-34" y="-108" width="68" height="114" rx="12"/>
}

view PlannedPipes(quote: Quote) {
  <path class="planned-edge" d={path_of(quote.new_pipes)}/>
  <path class="planned" d={path_of(quote.new_pipes)}/>
}

// The last tag is at (x, y), and a warning goes above it.
view PriceTags(quote: Quote, x: Int, y: Int) {
  live phrases = quote.phrases()

  for i, phrase in @phrases key i {
    width = 16 + 9 * phrase.char_count()
    rise = 38 * (@phrases.size - 1 - i)
    <g
      class="price-tag"
      class.stranding={i == 0 and quote.stranded > 0}
      transform="translate({x} {y - rise}) scale({camera.quote_growth.to_fixed(3)})"
    >
      <rect x={-width / 2} y="-14" width={width} height="28" rx="14"/>
      <text y="6">{phrase}</text>
    </g>
  }
}

const large_line_height = 44

// This keeps a large tag narrower than a room, and so clear of its neighbors.
fn lines_of(phrase: Text) -> List<Text> {
  if phrase.char_count() <= 8 { return [phrase] }
  (upper, lower) = in_two_lines(phrase)
  [upper, lower]
}

// The same tags for a house that's far off. They hang down from (x, top).
view LargeTags(quote: Quote, x: Int, top: Int) {
  live tags = quote.phrases().map(lines_of)

  for i, lines in @tags key i {
    width = 24 + 23 * (lines.map(line => line.char_count()).max() else 0)
    y = top + @tags[..i].sum(above => above.size * large_line_height + 14)
    <g
      class="price-tag large"
      class.stranding={i == 0 and quote.stranded > 0}
      transform="translate({x} {y})"
    >
      <rect x={-width / 2} width={width} height={lines.size * large_line_height + 8} rx="24"/>
      for row, line in lines key row { <text y={38 + row * large_line_height}>{line}</text> }
    </g>
  }
}
