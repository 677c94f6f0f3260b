// The tray of rooms and tools under the picture.
import icons { Icon }
import ./game
import ./picture/interiors { Interior }
import ./question { ask_to_start_over }
import ./rules/grid { Side }
import ./rules/rooms { Kind }

pub type Tool = room(Kind) | refit(Kind) | bricks | hammer

type Mode = building | refitting | bricking | knocking

var mode = Mode.building
var chosen = Kind.bathroom
pub var side = Side.left

pub live is_refitting = @mode == :refitting

// Mirroring needs no stock, so any kind can be chosen for a refit.
live choices = Kind.all.filter(kind => @is_refitting or game.job.rooms_left(game.house, kind) != 0)

// When the chosen kind of room runs out, the first that's left takes its place.
live kind_in_hand = if @choices.has(@chosen) { some(@chosen) } else { @choices.first() }

pub live tool: Tool? = match @mode {
  :building => @kind_in_hand.map(kind => Tool.room(kind))
  :refitting => Tool.refit(@chosen)
  :bricking => Tool.bricks
  :knocking => Tool.hammer
}

pub fn choose(kind: Kind) {
  if not @choices.has(kind) { return }
  @chosen = kind
  if @mode is :bricking | :knocking { @mode = :building }
}

pub fn choose_bricks() { @mode = :bricking }
pub fn choose_hammer() { @mode = :knocking }

pub fn toggle_refit() {
  // The card that's lit stays lit, even if it was standing in for one that had run out.
  @chosen = @kind_in_hand else @chosen
  @mode = if @is_refitting { :building } else { :refitting }
}

task open_job_ready_to_build {
  restart on game.job

  @mode = :building
}

pub fn flip() { @side = @side.opposite() }

pub view Tray() {
  <div class="tray">
    <div class="room-cards" role="group" aria-label="Rooms">
      for kind in Kind.all { <RoomCard kind={kind}/> }
    </div>
    <div class="tools" role="group" aria-label="Tools">
      <button on.click={flip()}><Icon name={icons.arrow_left_right}/>"Flip"</button>
      <button aria-pressed={@is_refitting} on.click={toggle_refit()}>
        <Icon name={icons.paint_roller}/>"Refit"
      </button>
      <button aria-pressed={@tool == :bricks} on.click={choose_bricks()}>
        <Icon name={icons.brick_wall}/>"Brick up"
      </button>
      <button aria-pressed={@tool == :hammer} on.click={choose_hammer()}>
        <Icon name={icons.hammer}/>"Knock through"
      </button>
      <button disabled={not game.can_take_back} on.click={game.take_back()}>
        <Icon name={icons.undo_2}/>"Undo"
      </button>
      <button disabled={not game.can_take_back} on.click={ask_to_start_over(event)}>
        <Icon name={icons.rotate_ccw}/>"Start over"
      </button>
    </div>

    // Once a commission's rooms are all in, its verdict needs the row under the picture.
    if game.progress != :building { <RemedyHint/> }
  </div>
}

// These two can still win over a client whose rooms are all in, so their hints show then too.
pub view RemedyHint() {
  <RefitHint/>
  <KnockHint/>
}

view RefitHint() {
  if not @is_refitting or game.is_ring_lost { return }
  <div class="banner">
    <p role="status">
      if game.house.rooms().is_empty() {
        "There's no room to refit. Turn Refit off to build one."
      } else if game.job.rooms_left(game.house, @chosen) == 0 {
        "There's no {@chosen.name} left to put in, but you can pick one to mirror it."
      } else {
        "Pick a room to refit it as a {@chosen.name}, or pick a {@chosen.name} to mirror it."
      }
    </p>
  </div>
}

view KnockHint() {
  live way_on = if game.free_plots.is_empty() { "" } else { " Pick a room to build." }

  if @tool != :hammer or game.is_ring_lost { return }
  <div class="banner">
    <p role="status">
      if not game.knockable_walls.is_empty() {
        "Pick a bricked wall with no pipe in it, and it gets a doorway for nothing."
      } else if game.house.rooms().any(room => game.house.shell.is_bricked(room.plot)) {
        "There's nothing to knock through. A wall with a pipe in it has to stay.{@way_on}"
      } else {
        "There's nothing to knock through. No wall is bricked up.{@way_on}"
      }
    </p>
  </div>
}

pub view BrickHint() {
  if @tool != :bricks or game.is_ring_lost or game.progress != :building { return }
  <div class="banner">
    <p role="status">
      if game.house.shell.doorways.is_empty() {
        "There's no doorway to brick up. Pick a room to go on building."
      } else {
        "Pick a doorway to brick up, and the plumber can use that wall."
      }
    </p>
  </div>
}

view RoomCard(kind: Kind) {
  <button
    class="room-card"
    aria-label={kind.name}
    aria-pressed={@tool == :room(kind) or @tool == :refit(kind)}
    disabled={not @choices.has(kind)}
    on.click={choose(kind)}
  >
    <svg viewBox="8 -132 208 132" class.flipped={@side == :right} aria-hidden="true">
      <Interior kind={kind}/>
    </svg>
    <span>{kind.name}</span>
    if game.job.rooms_left(game.house, kind) is some(left) { <span class="stock">"×{left}"</span> }
  </button>
}
