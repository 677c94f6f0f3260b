// The tray of rooms and tools under the picture.
import icons { Icon }
import ./game
import ./picture/interiors { Interior }
import ./rules/grid { Side }
import ./rules/rooms { Kind }

pub type Tool = room(Kind) | bricks

var chosen: Tool = :room(:bathroom)
pub var side = Side.left

live in_stock = Kind.all.filter(kind => game.job.rooms_left(game.house, kind) != 0)

// When the chosen kind of room runs out, the first that's left takes its place.
pub live tool: Tool? = match @chosen {
  :room(kind) if not @in_stock.has(kind) => @in_stock.first().map(other => Tool.room(other))
  else => @chosen
}

pub fn choose(choice: Tool) {
  if choice is :room(kind) and not @in_stock.has(kind) { return }
  @chosen = choice
}

pub fn flip() { @side = @side.opposite() }

pub view Tray() {
  <div class="tray">
    <div class="room-cards" role="group" aria-label="Rooms">
      for kind in Kind.all { <RoomCard kind={kind}/> }
    </div>
    <div class="tools" role="group" aria-label="Tools">
      <button on.click={flip()}><Icon name={icons.arrow_left_right}/>"Flip"</button>
      <button aria-pressed={@tool == :bricks} on.click={choose(:bricks)}>
        <Icon name={icons.brick_wall}/>"Brick up"
      </button>
      <button disabled={not game.can_take_back} on.click={game.take_back()}>
        <Icon name={icons.undo_2}/>"Undo"
      </button>
      <button disabled={not game.can_take_back} on.click={game.start_over()}>
        <Icon name={icons.rotate_ccw}/>"Start over"
      </button>
    </div>
  </div>
}

pub view BrickHint() {
  if @tool != :bricks or game.is_ring_lost or game.progress != :building { return }
  <div class="banner">
    <p role="status">
      if game.house.shell.doorways.is_empty() {
        "There's no doorway to brick up. Pick a room to go on building."
      } else {
        "Pick a doorway to brick up, and the plumber can use that wall."
      }
    </p>
  </div>
}

view RoomCard(kind: Kind) {
  <button
    class="room-card"
    aria-label={kind.name}
    aria-pressed={@tool == :room(kind)}
    disabled={not @in_stock.has(kind)}
    on.click={choose(:room(kind))}
  >
    <svg viewBox="8 -132 208 132" class.flipped={@side == :right} aria-hidden="true">
      <Interior kind={kind}/>
    </svg>
    <span>{kind.name}</span>
    if game.job.rooms_left(game.house, kind) is some(left) { <span class="stock">"×{left}"</span> }
  </button>
}
