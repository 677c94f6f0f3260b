// The rings in the picture, the sinks that they can be lost down, and the commentary on a chase.
import widgets/toasts
import ./game
import ./picture/chase { finger_of_doll_in }
import ./picture/hotspot { Hotspot }
import ./picture/layout { Point, placement_of, point_of }
import ./residents { doll_name }
import ./rules/grid { Plot, Spot }
import ./rules/household { Place }

// Every doll who has a sink has a ring. Each is drawn once, wherever it is.
pub view Rings() {
  for room in game.house.rooms() key room.plot {
    if room.sink() is none { continue }
    if game.chase is some(chase) and game.household.place_of_ring(room.plot) != :on_finger {
      <Water owner={room.plot}/>
      <g class="lost" class.tumbling={not chase.is_over()}>
        <Ring owner={room.plot} position={chase.position}/>
      </g>
    } else {
      <Ring owner={room.plot} position={finger_of_doll_in(room)}/>
    }
  }
}

view Ring(owner: Plot, position: Point) {
  <g class="ring" data-owner={doll_name(owner)} transform={position.translation()}>
    <circle class="halo" r="20" fill="url(#lamplight)"/>
    <g class="band" fill="none">
      <circle r="4.5" stroke="#6b4510" stroke-width="3.6"/>
      <circle r="4.5" stroke="#ffd93d" stroke-width="2.2"/>
      <path
        d="M0-4.5l-3.5-4 1.5-2.5h4l1.5 2.5z"
        fill="#effcff"
        stroke="#3f7f99"
        stroke-width="0.7"
      />
    </g>
  </g>
}

// The water that carries the ring shows which way it has to go.
view Water(owner: Plot) {
  drain = game.household.plughole(owner) else return
  points = game.house.way_down(drain).map(spot => point_of(spot).coordinates())

  <polyline class="water" points={points.join(", ")}/>
}

pub view Sinks() {
  for room in game.working_sinks key room.plot {
    <Hotspot
      label="Drop {doll_name(room.plot)}'s ring"
      transform={placement_of(room)}
      on.press={game.drop_ring(room)}
    >
      <title>"Drop {doll_name(room.plot)}'s ring"</title>
      <rect class="sink" x="12" y="-74" width="70" height="74" rx="12"/>
    </Hotspot>
  }
}

pub view Commentary() {
  owner = game.household.lost?.owner else return
  place = game.household.place_of_ring(owner)

  // On a phone, the picture may have been scrolled away.
  <div class="banner" on.mount={Window.scroll_into_view("stage")}>
    <p role="status">
      "{doll_name(owner)}'s ring is {whereabouts(place, game.household.plughole(owner))}."
    </p>
    if place == :in_trap {
      <button class="primary" autofocus on.click={game.open_trap()}>"Open the trap"</button>
    } else {
      <button autofocus on.click={game.skip_to_trap()}>"Skip to the trap"</button>
    }
  </div>
}

fn whereabouts(place: Place, plughole: Spot?) -> Text {
  match place {
    :on_finger => "on her finger"
    :in_pipe(spot) if spot == plughole => "slipping down the plughole"
    :in_pipe(spot) => surroundings(spot)
    :in_trap => "safe in the trap"
  }
}

fn surroundings(spot: Spot) -> Text {
  // This is the room that the spot is beside, or else the one whose ceiling it's in.
  nearest = game.house.rooms()
    .filter(room => room.plot.wall(:left).across <= spot.across <= room.plot.wall(:right).across)
    .filter(room => room.plot.wall(:left).level <= spot.level)
    .max_by(room => room.plot.storey)
  room = nearest else return "rolling along under the house"
  motion = if spot.is_at_wall_height() { "rattling down the wall of" } else { "tinkling over" }
  "{motion} {doll_name(room.plot)}'s {room.kind.name}"
}

// Another tab can lose a ring while a dialog is open.
pub fn say_ring_comes_first() {
  toasts.show("A ring has just been lost. Give it back first, and then try again.", kind: :warning)
}
