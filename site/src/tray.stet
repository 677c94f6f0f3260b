// The tray of rooms and tools under the picture.
import icons { Icon }
import ./game
import ./hints { HintBanner }
import ./picture/interiors { Interior }
import ./question { ask_to_start_over }
import ./rules/grid { Side }
import ./rules/rooms { Kind }

// Each tool is named for the move that it makes. The room cards pick `add`.
pub type Tool = add | refit | brick_up | knock_through

pub var tool = Tool.add
pub var chosen = Kind.bathroom
pub var side = Side.left

pub live is_refitting = @tool == :refit

// Mirroring needs no stock, so any kind can be chosen for a refit.
live choices = Kind.all.filter(kind => @is_refitting or game.job.rooms_left(game.house, kind) != 0)

// When the chosen kind of room runs out, the first that's left takes its place.
pub live kind_in_hand = if @choices.has(@chosen) { some(@chosen) } else { @choices.first() }

pub fn choose(kind: Kind) {
  if not @choices.has(kind) { return }
  @chosen = kind
  if not @is_refitting { @tool = :add }
}

// Refit is the only tool that a second press puts down.
pub fn pick(picked: Tool) {
  // The card that's lit stays lit, even if it was standing in for one that had run out.
  if picked == :refit { @chosen = @kind_in_hand else @chosen }
  @tool = if picked == :refit and @is_refitting { :add } else { picked }
}

task open_job_ready_to_build {
  restart on game.job

  @tool = :add
}

pub fn flip() { @side = @side.opposite() }

pub view Tray() {
  <div class="tray">
    <div class="room-cards" role="group" aria-label="Rooms">
      for kind in Kind.all { <RoomCard kind={kind}/> }
    </div>
    <div class="tools" role="group" aria-label="Tools">
      <button on.click={flip()}><Icon name={icons.arrow_left_right}/>"Flip"</button>
      <ToolButton picks={:refit}><Icon name={icons.paint_roller}/>"Refit"</ToolButton>
      <ToolButton picks={:brick_up}><Icon name={icons.brick_wall}/>"Brick up"</ToolButton>
      <ToolButton picks={:knock_through}><Icon name={icons.hammer}/>"Knock through"</ToolButton>
      <button disabled={not game.can_take_back} on.click={game.take_back()}>
        <Icon name={icons.undo_2}/>"Undo"
      </button>
      <button disabled={not game.can_take_back} on.click={ask_to_start_over(event)}>
        <Icon name={icons.rotate_ccw}/>"Start over"
      </button>
    </div>
    <HintBanner place={:in_tray}/>
  </div>
}

view ToolButton(picks: Tool, children: view()) {
  <button aria-pressed={@tool == picks} on.click={pick(picks)}>children()</button>
}

view RoomCard(kind: Kind) {
  <button
    class="room-card"
    aria-label={kind.name}
    aria-pressed={@tool is :add | :refit and @kind_in_hand == kind}
    disabled={not @choices.has(kind)}
    on.click={choose(kind)}
  >
    <svg viewBox="8 -132 208 132" class.flipped={@side == :right} aria-hidden="true">
      <Interior kind={kind}/>
    </svg>
    <span>{kind.name}</span>
    if game.job.rooms_left(game.house, kind) is some(left) { <span class="stock">"×{left}"</span> }
  </button>
}
