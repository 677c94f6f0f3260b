// The party for a finished commission, at which somebody loses a ring.
import page
import ./game

// This asks the page itself, so that no dialog can be left out.
var is_dialog_open = false

task watch_for_dialogs {
  loop {
    @is_dialog_open = page.exists("dialog")
    await Window.wait_for_match("dialog")
  }
}

// A housewarming waits until the plumber is done and there's nothing in front of the house.
live is_party_on = game.is_housewarming and not game.shift.has_work() and not @is_dialog_open

task spoil_housewarming {
  run while @is_party_on

  await sleep(3.5s)
  game.drop_highest_ring()
}

pub view Confetti() {
  if not @is_party_on { return }
  for i in 0..48 {
    <span
      class="confetti"
      style.left="{i * 37 % 100}%"
      style.animation-delay="{i * 173 % 1100}ms"
      style.background-color="hsl({i * 67} 70% 62%)"
    ></span>
  }
}
