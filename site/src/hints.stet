// The hint for the tool in hand: whether there is one, what it says and where it goes.
import ./game
import ./tray

pub type HintPlace = under_picture | in_tray

data Hint { words: Text, place: HintPlace }

// A lost ring's commentary takes the place of any hint.
live hint: Hint? = if game.is_ring_lost { none } else { hint_for_tool() }

fn hint_for_tool() -> Hint? {
  // Once a commission's rooms are all in, its verdict needs the row under the picture. Refit's and
  // Knock through's hints then move to the tray, since those tools can still win the client over.
  has_verdict = game.progress != :building
  place: HintPlace = if has_verdict { :in_tray } else { :under_picture }
  match tray.tool {
    :add => none
    :refit => Hint { words: refit_words(), place }
    :brick_up => if has_verdict { none } else { Hint { words: brick_up_words(), place } }
    :knock_through => Hint { words: knock_through_words(), place }
  }
}

fn refit_words() -> Text {
  kind = tray.chosen
  if game.house.rooms().is_empty() {
    "There's no room to refit. Turn Refit off to build one."
  } else if game.job.rooms_left(game.house, kind) == 0 {
    "There's no {kind.name} left to put in, but you can pick one to mirror it."
  } else {
    "Pick a room to refit it as a {kind.name}, or pick a {kind.name} to mirror it."
  }
}

fn brick_up_words() -> Text {
  if game.house.shell.doorways.is_empty() {
    "There's no doorway to brick up. Pick a room to go on building."
  } else {
    "Pick a doorway to brick up, and the plumber can use that wall."
  }
}

fn knock_through_words() -> Text {
  plots = game.house.shell.rooms.keys()
  way_on = if game.free_plots.is_empty() { "" } else { " Pick a room to build." }
  if plots.any(plot => game.allows(:knock_through(plot))) {
    "Pick a bricked wall with no pipe in it, and it gets a doorway for nothing."
  } else if plots.any(plot => game.house.shell.is_bricked(plot)) {
    "There's nothing to knock through. A wall with a pipe in it has to stay.{way_on}"
  } else {
    "There's nothing to knock through. No wall is bricked up.{way_on}"
  }
}

// The page has one of these in each place.
pub view HintBanner(place: HintPlace) {
  if @hint is some(hint) and hint.place == place {
    <div class="banner"><p role="status">{hint.words}</p></div>
  }
}
