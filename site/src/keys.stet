// The keyboard shortcuts.
import widgets/shortcuts { Command }
import ./game
import ./picture/hotspot { drop_spent_repeats }
import ./rules/rooms { Kind }
import ./tray { Tool }

pub type Shortcut = choose(Kind) | pick(Tool) | flip | undo | lose_ring

pub const commands: List<Command<Shortcut>> = [
  Command { id: :choose(:bathroom), label: "Bathroom", keys: "1" },
  Command { id: :choose(:kitchen), label: "Kitchen", keys: "2" },
  Command { id: :choose(:parlor), label: "Parlor", keys: "3" },
  Command { id: :choose(:bedroom), label: "Bedroom", keys: "4" },
  Command { id: :pick(:refit), label: "Refit", keys: "e" },
  Command { id: :pick(:brick_up), label: "Brick up", keys: "b" },
  Command { id: :pick(:knock_through), label: "Knock through", keys: "k" },
  Command { id: :flip, label: "Flip", keys: "f" },
  Command { id: :lose_ring, label: "Lose a ring", keys: "r" },
  Command { id: :undo, label: "Undo", keys: "mod+z" },
]

var listener = shortcuts.Listener()

pub fn press(event: KeyEvent) {
  drop_spent_repeats(event)
  shortcut = @listener.press(event, commands) else return

  // The listener hears a repeat too, so that the browser doesn't act on it.
  if event.repeat { return }
  match shortcut {
    :choose(kind) => tray.choose(kind)
    :pick(tool) => tray.pick(tool)
    :flip => tray.flip()
    :undo => game.take_back()
    :lose_ring => game.drop_highest_ring()
  }
}
