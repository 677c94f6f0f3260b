// A link that holds a whole house.
import browser
import icons { Icon }
import widgets/toasts
import ./game
import ./rules/plans { write_plan }

action copy_link() {
  skip if running

  link = "{window.origin}{window.location.pathname}?house={write_plan(game.moves)}"
  if await Clipboard.write(link) {
    toasts.show("A link to this house has been copied.", kind: :success)
  } else {
    toasts.show("This browser wouldn't copy the link. It's {link}", kind: :warning, duration: 0s)
  }
}

pub view ShareButton() {
  <button disabled={game.moves.is_empty()} on.click={copy_link()}>
    <Icon name={icons.link}/>"Share"
  </button>
}
