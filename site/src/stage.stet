// The picture of the house, put together from back to front.
import ./game
import ./offers { Offers }
import ./picture/interiors { Interior, Wallpapers }
import ./picture/layout { placement_of }
import ./picture/pipework { Pipework, Trap }
import ./picture/scenery { Scenery }
import ./picture/woodwork { Woodwork }

pub view Stage() {
  <svg class="picture" viewBox="-80 -860 1280 1090" role="group" aria-label="The dollhouse">
    <Wallpapers/>
    <Scenery/>
    for room in game.house.rooms() key room.plot {
      <g class="room" transform={placement_of(room)}><Interior kind={room.kind}/></g>
    }
    <Woodwork house={game.house}/>
    <Pipework pipes={game.house.pipes}/>
    <Trap/>
    <Offers/>
  </svg>
}
