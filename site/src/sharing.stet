// Links that hold a whole house: making one, and following one.
import browser
import icons { Icon }
import router
import widgets/toasts
import ./game
import ./question { ask_to_replace_with_link }
import ./rules/house { Move }
import ./rules/plans { read_link, write_plan }
import ./saving

action copy_link() {
  skip if running

  link = "{window.origin}{window.location.pathname}?house={write_plan(game.moves)}"
  if await Clipboard.write(link) {
    toasts.show("A link to this house has been copied.", kind: :success)
  } else {
    toasts.show("This browser wouldn't copy the link. It's {link}", kind: :warning, duration: 0s)
  }
}

pub view ShareButton() {
  <button disabled={game.moves.is_empty()} on.click={copy_link()}>
    <Icon name={icons.link}/>"Share"
  </button>
}

// The link that the page was opened by, if any. It's used up, so that a reload doesn't undo what
// the visitor adds.
pub fn use_up_link() -> Text? {
  link = try router.query("house")
  router.replace("/")
  link
}

pub fn follow(link: Str) {
  if read_link(link) is some(plan) {
    await visit(plan)
  } else {
    saving.load_house(saving.saved_job)
    toasts.show("The house in that link couldn't be read.", kind: :warning)
  }
}

// A link's house takes the place of the last one, unless that would take a lost ring with it. If
// the link lacks any of the last one's moves, they may be the visitor's own, so the visitor
// decides.
fn visit(plan: [Move]) {
  // The last house is shown in this tab alone, and the open job is saved only with the link's.
  saving.load_house(:visit)
  made = game.moves.size
  if game.is_ring_lost {
    toasts.show(
      "A ring is still lost in the last house you visited. Give it back, and open the link again.",
      kind: :warning,
      duration: 0s,
    )
  } else if plan.size >= made and plan[..made] == game.moves {
    game.replay(plan[made..])
    saving.save_house()
  } else {
    await ask_to_replace_with_link(plan)
  }

  if game.job != saving.saved_job { saving.load_house(saving.saved_job) }
}
