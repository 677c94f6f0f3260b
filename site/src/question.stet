// The questions that come before a house is taken down, and what a yes does.
import widgets/dialog
import widgets/toasts
import ./game
import ./rings { say_ring_comes_first }
import ./rules/house { Move }
import ./saving
import ./second_tap

pub fn ask_to_start_over(press: PointerEvent) {
  second_tap.note_first_tap(press)
  start_over()
}

action start_over() {
  skip if running

  await ask_to_replace(
    [],
    "Take the whole house down?",
    "Every room and pipe goes back in the box.",
    "Take it down",
  )
}

task guard_start_over {
  run while start_over.running

  second_tap.ignore_second_taps()
}

pub fn ask_to_replace_with_link(plan: [Move]) {
  await ask_to_replace(
    plan,
    "Replace this house with the one in the link?",
    "There's room for one friend's house. This one would go, with anything that you added to it.",
    "Replace it",
  )
}

// Another tab can change the house while the question is open, and a yes is only for this one.
fn ask_to_replace(plan: [Move], question: Str, detail: Str, accept: Str) {
  asked_about = (game.job, copy game.moves)
  is_sure = await dialog.confirm(question, detail: detail, accept: accept, is_destructive: true)
  if not is_sure { return }
  if (game.job, game.moves) != asked_about {
    toasts.show("The house changed in another tab, so nothing was taken down.", kind: :warning)
  } else if game.is_ring_lost {
    say_ring_comes_first()
  } else {
    act_on_yes(plan)
  }
}

fn act_on_yes(plan: [Move]) {
  game.clear_site(game.job)
  game.replay(plan)
  saving.save_house()
}
