// The picture of the house, put together from back to front.
import ./camera
import ./game
import ./offers { Offers }
import ./picture/interiors { Interior, Wallpapers }
import ./picture/layout { placement_of }
import ./picture/occupant { Occupant, OutOfOrderSign }
import ./picture/pipework { Pipework, Trap }
import ./picture/scenery { Scenery }
import ./picture/tradesman { Tradesman }
import ./picture/woodwork { Woodwork }
import ./rings { Rings, Sinks }
import ./speech
import ./tray

task animate {
  run while not (game.is_still and camera.is_still)

  var last_frame = await Window.next_frame()
  loop {
    now = await Window.next_frame()

    // A hidden tab gets no frames, so a long gap counts as a short one.
    seconds = min(now - last_frame, 100.0) / 1000.0
    last_frame = now
    game.advance(seconds)
    camera.advance(seconds)
  }
}

pub view Stage() {
  <svg class="picture" viewBox={camera.shot.view_box()} role="group" aria-label="The dollhouse">
    <Wallpapers/>
    <Scenery/>
    for room in game.house.rooms() key room.plot {
      <g class="room" transform={placement_of(room)}><Interior kind={room.kind}/></g>
    }
    <Woodwork house={game.house}/>
    <Pipework pipes={game.shift.laid_part(game.house.pipes)} wet_pipes={game.wet_pipes}/>
    <Trap/>
    for doll in game.dolls key doll.room.plot {
      <Occupant resident={doll}/>
    }
    for fixture in game.house.out_of_order() key fixture.drain {
      <OutOfOrderSign fixture={fixture}/>
    }
    <Rings/>
    <speech.Mark/>
    if not game.is_ring_lost and not tray.is_refitting { <Sinks/> }
    <Offers/>
    <speech.Bubble/>
    <Tradesman shift={game.shift}/>
  </svg>
  <speech.Caption/>
}
