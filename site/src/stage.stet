// The picture of the house, put together from back to front.
import ./game
import ./picture/interiors { Interior, Wallpapers }
import ./picture/layout { placement_of }
import ./picture/pipework { Pipework, Trap }
import ./picture/scenery { Scenery }
import ./picture/woodwork { Woodwork }

pub view Stage() {
  <svg class="picture" viewBox="-80 -560 1280 790" role="group" aria-label="The dollhouse">
    <Wallpapers/>
    <Scenery/>
    for room in game.house.rooms() key room.plot {
      <g class="room" transform={placement_of(room)}><Interior kind={room.kind}/></g>
    }
    <Woodwork house={game.house}/>
    <Pipework pipes={game.house.pipes}/>
    <Trap/>
  </svg>
}
