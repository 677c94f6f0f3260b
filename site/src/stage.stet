// The picture of the house, put together from back to front.
import ./camera
import ./game
import ./offers { Offers }
import ./picture/interiors { Interior, Wallpapers }
import ./picture/layout { placement_of }
import ./picture/occupant { Occupant, OutOfOrderSign, SpeechBubble }
import ./picture/pipework { Pipework, Trap }
import ./picture/scenery { Scenery }
import ./picture/tradesman { Tradesman }
import ./picture/woodwork { Woodwork }
import ./rings { Rings, Sinks }

task animate {
  run while not (game.is_still and camera.is_still)

  var last_frame = await Window.next_frame()
  loop {
    now = await Window.next_frame()

    // A hidden tab gets no frames, so a long gap counts as a short one.
    seconds = min(now - last_frame, 100.0) / 1000.0
    last_frame = now
    game.advance(seconds)
    camera.advance(seconds)
  }
}

pub view Stage() {
  <svg class="picture" viewBox={camera.shot.view_box()} role="group" aria-label="The dollhouse">
    <Wallpapers/>
    <Scenery/>
    for room in game.house.rooms() key room.plot {
      <g class="room" transform={placement_of(room)}><Interior kind={room.kind}/></g>
    }
    <Woodwork house={game.house}/>
    <Pipework pipes={game.shift.laid_part(game.house.pipes)}/>
    <Trap/>
    for doll in game.dolls key doll.room.plot {
      <Occupant resident={doll}/>
    }
    for fixture in game.house.out_of_order() key fixture.drain {
      <OutOfOrderSign fixture={fixture}/>
    }
    <Rings/>
    if not game.is_ring_lost {
      <Sinks/>
      <Offers/>
    }
    <Speech/>
    <Tradesman shift={game.shift}/>
  </svg>
}

view Speech() {
  if game.dolls.first_where(doll => doll.has_lost_ring) is some(doll) {
    <SpeechBubble room={doll.room} words={doll.remark()}/>
  } else if game.reunion is some(room) {
    <SpeechBubble room={room} words="My ring! Oh, thank you, you clever little man!"/>
  } else if not game.shift.has_work() {
    <Chatter/>
  }
}

// The dolls take turns to speak, starting again whenever the house changes.
view Chatter() {
  var turn = 0

  task take_turns {
    restart on game.moves

    @turn = 0
    loop {
      await sleep(5s)
      @turn += 1
    }
  }

  if not game.dolls.is_empty() {
    speaker = game.dolls[@turn % game.dolls.size]
    <SpeechBubble key={@turn} room={speaker.room} words={speaker.remark()}/>
  }
}
