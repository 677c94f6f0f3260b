// The keyboard shortcuts.
import widgets/shortcuts { Command }
import ./game
import ./tray { Tool }

pub type Shortcut = choose(Tool) | flip | undo | lose_ring

pub const commands: List<Command<Shortcut>> = [
  Command { id: :choose(:room(:bathroom)), label: "Bathroom", keys: "1" },
  Command { id: :choose(:room(:kitchen)), label: "Kitchen", keys: "2" },
  Command { id: :choose(:room(:parlor)), label: "Parlor", keys: "3" },
  Command { id: :choose(:room(:bedroom)), label: "Bedroom", keys: "4" },
  Command { id: :choose(:bricks), label: "Brick up", keys: "b" },
  Command { id: :flip, label: "Flip", keys: "f" },
  Command { id: :lose_ring, label: "Lose a ring", keys: "r" },
  Command { id: :undo, label: "Undo", keys: "mod+z" },
]

var listener = shortcuts.Listener()

pub fn press(event: KeyEvent) {
  shortcut = @listener.press(event, commands) else return
  match shortcut {
    :choose(tool) => tray.choose(tool)
    :flip => tray.flip()
    :undo => game.take_back()
    :lose_ring => game.drop_highest_ring()
  }
}
