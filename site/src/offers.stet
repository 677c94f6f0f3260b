// The moves that the tool in hand can make, each with the plumber's quote.
import ./game
import ./picture/hotspot { Hotspot }
import ./picture/interiors { Interior }
import ./picture/layout { Point, corner_of, placement_of, room_height, room_width, upper_half_of }
import ./picture/pipework { path_of }
import ./picture/woodwork { Door }
import ./rules/grid { Plot }
import ./rules/house { Move }
import ./rules/quote { Quote, quote_for }
import ./rules/rooms { Room }
import ./screen
import ./tags { PriceTags, Tags, large_height, large_line_count }
import ./tray

data Offer { move: Move, quote: Quote }

live offers: List<Offer> = match tray.tool {
  :add => game.free_plots.filter_map(plot => offer_for(:add(try room_in_hand(plot))))
  :refit => game.house.rooms().filter_map(built => if built.kind == tray.chosen {
    @mirrorings.first_where(offer => offer.place() == built.plot)
  } else {
    offer_for(:refit(try room_in_hand(built.plot)))
  })
  :brick_up => game.house.rooms().filter_map(built => offer_for(:brick_up(built.plot)))
  :knock_through => game.house.rooms().filter_map(built => offer_for(:knock_through(built.plot)))
}

fn room_in_hand(plot: Plot) -> Room? { Room { plot, kind: try tray.kind_in_hand, side: tray.side } }

// Refit mirrors a room that's already of the chosen kind, whatever Flip says. These offers are kept
// apart so that Flip doesn't have them quoted again.
live mirrorings = game.house.rooms()
  .filter(built => built.kind == tray.chosen)
  .filter_map(built => offer_for(:refit(mirrored(built))))

fn mirrored(room: Room) -> Room { Room { ..room, side: room.side.opposite() } }

fn offer_for(move: Move) -> Offer? {
  if not game.allows(move) { return none }

  // Knocking through costs nothing and lays no pipe, so the plumber isn't asked.
  free = Quote { new_pipes: Map(), price: 0, stranded: 0, mended: 0 }
  Offer { move, quote: if move is :knock_through(_) { free } else { quote_for(game.house, move) } }
}

// An offer is drawn from the floor, at its room's left wall or at the wall that it changes.
fn Offer.origin(self) -> Point {
  match @move {
    :add(room) | :refit(room) => corner_of(room.plot)
    :brick_up(plot) | :knock_through(plot) => corner_of(plot).plus(F64(room_width), 0.0)
  }
}

// Heights for tags, which are negative above the floor. The first three are for an empty plot.
const middle_under_plus = -52
const top_under_plus = -68
const top_under_name = -98
const middle_below_bubbles = -16
const bottom_halfway_up_door = -64

// Where an offer's tags go, from its origin.
fn Offer.tags(self) -> Tags? {
  match @move {
    // A single line goes under the plus sign. More take its place, and large ones then hang from
    // just under the plot's name.
    :add(_) => {
      large_top = if large_line_count(@quote) == 1 { top_under_plus } else { top_under_name }
      Tags { quote: @quote, x: room_width / 2, usual_y: middle_under_plus, large_top }
    }

    // Large tags stand on the floor, to hide as little of the room as they can.
    :refit(_) => Tags {
      quote: @quote,
      x: room_width / 2,
      usual_y: middle_below_bubbles,
      large_top: -large_height(@quote),
    }

    // A large tag is wider than the doorway, so it leaves the lower half of that in sight.
    :brick_up(_) if @quote.mended > 0 => {
      large_top = bottom_halfway_up_door - large_height(@quote)
      Tags { quote: @quote, x: 0, usual_y: middle_below_bubbles, large_top }
    }
    :brick_up(_) | :knock_through(_) => none
  }
}

// Whether a large tag reaches the upper half of this room, where its doll's small bubble would go.
pub fn has_tag_overhead(built: Room) -> Bool {
  @offers
    .flat_map(offer => offer.tags()?.large_areas(offer.origin()) else [])
    .any(area => area.overlaps(upper_half_of(built.plot)))
}

// A plot's offer goes by its column, and so keeps the focus while Enter stacks rooms there.
fn Offer.place(self) -> Plot {
  match @move {
    :add(room) => Plot { ..room.plot, storey: 0 }
    :refit(room) => room.plot
    :brick_up(plot) | :knock_through(plot) => plot
  }
}

pub view Offers() {
  if game.job.commission() is not none and not game.is_ring_lost { <Blueprint/> }

  for offer in @offers key offer.place() {
    match offer.move {
      :add(room) => <RoomOffer offer={offer} room={room}/>
      :refit(room) => <RefitOffer offer={offer} room={room}/>
      :brick_up(plot) => <BrickOffer offer={offer} plot={plot}/>
      :knock_through(plot) => <KnockOffer offer={offer} plot={plot}/>
    }
  }
}

// The plots of a commission that have nothing to stand on yet.
view Blueprint() {
  for plot in game.job.plots() key plot {
    if game.house.shell.rooms.has(plot) or game.free_plots.has(plot) { continue }
    <g opacity="0.75" transform={corner_of(plot).translation()}><EmptyPlot plot={plot}/></g>
  }
}

view EmptyPlot(plot: Plot) {
  <rect
    class="outline"
    x="16"
    y={2 - room_height}
    width={room_width - 32}
    height={room_height - 14}
    rx="12"
  />
  <text class="plot-name" x="38" y="-113">{plot.name()}</text>
  for i, wish in game.job.wishes() key i {
    if wish is :room_on(kind, wanted) and wanted == plot {
      // Large tags fill the plot, so this goes above it.
      y = if screen.lettering == :large { -138 } else { -17 }
      <text class="plot-name" x="112" y={y}>"{kind.name} wanted"</text>
    }
  }
}

view RoomOffer(offer: Offer, room: Room) {
  <g class="offer" data-plot={room.plot.name()}>
    <g class="preview">
      <g opacity="0.8" transform={placement_of(room)}><Interior kind={room.kind}/></g>
      <PlannedPipes quote={offer.quote}/>
    </g>
    <Hotspot
      label="Build on {room.plot.name()}"
      aria-description={offer.quote.words()}
      transform={offer.origin().translation()}
      on.press={game.make(offer.move)}
    >
      <EmptyPlot plot={room.plot}/>
      if offer.tags()?.line_count() == 1 { <Plus/> }
      <PriceTags tags={offer.tags()}/>
    </Hotspot>
  </g>
}

view Plus() {
  <path class="plus" d="M112-104v28M98-90h28"/>
}

view RefitOffer(offer: Offer, room: Room) {
  // A room that has just been picked is offered again, to be mirrored. That preview would hide what
  // the pick did, so it waits until the pointer or the focus has been away.
  var just_made: Room? = none

  <g class="offer" data-plot={room.plot.name()}>
    if @just_made != mirrored(room) {
      <g class="preview">
        // The walls are cut off, to leave their doorways and pipes in sight.
        <g transform={placement_of(room)}>
          <svg x="11" y="-132" width="202" height="132" viewBox="11 -132 202 132">
            <Interior kind={room.kind}/>
          </svg>
        </g>
        <PlannedPipes quote={offer.quote}/>
      </g>
    }
    <Hotspot
      label="Refit {room.plot.name()}"
      aria-description={offer.quote.words()}
      transform={offer.origin().translation()}
      on.press={
        @just_made = room
        game.make(offer.move)
      }
      on.pointerleave={@just_made = none}
      on.blur={@just_made = none}
    >
      <rect
        class="room-outline"
        x="14"
        y={3 - room_height}
        width={room_width - 28}
        height={room_height - 6}
        rx="10"
      />
      <PriceTags tags={offer.tags()}/>
    </Hotspot>
  </g>
}

view BrickOffer(offer: Offer, plot: Plot) {
  <g class="offer" data-plot={plot.name()}>
    <g class="preview"><PlannedPipes quote={offer.quote}/></g>
    <Hotspot
      label="Brick up the doorway right of {plot.name()}"
      aria-description={offer.quote.words()}
      transform={offer.origin().translation()}
      on.press={game.make(offer.move)}
    >
      <DoorOutline/>
      <path class="preview" d="M-13 0v-80a13 13 0 0 1 26 0V0z" fill="url(#bricks)"/>
      <PriceTags tags={offer.tags()}/>
    </Hotspot>
  </g>
}

view KnockOffer(offer: Offer, plot: Plot) {
  <g class="offer knock" data-plot={plot.name()}>
    <Hotspot
      label="Knock through the wall right of {plot.name()}"
      transform={offer.origin().translation()}
      on.press={game.make(offer.move)}
    >
      <DoorOutline/>
      <g class="preview inked"><Door/></g>
    </Hotspot>
  </g>
}

view DoorOutline() {
  <rect class="door-outline" x="-34" y="-108" width="68" height="114" rx="12"/>
}

view PlannedPipes(quote: Quote) {
  <path class="planned-edge" d={path_of(quote.new_pipes)}/>
  <path class="planned" d={path_of(quote.new_pipes)}/>
}
