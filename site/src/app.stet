// The Dollhouse Plumber: stack rooms, watch the drains go in, and follow a lost ring down them.
import widgets/dialog
import widgets/toasts
import ./commissions { JobsButton, Verdict }
import ./game
import ./handbook { HandbookButton }
import ./hints { HintBanner }
import ./keys
import ./notebook { Notebook }
import ./question
import ./rings { Commentary }
import ./rules/household { Household }
import ./saved { Saved }
import ./saving
import ./screen
import ./sharing { ShareButton }
import ./stage { Stage }
import ./tray { Tray }

// No handler strikes a ring from the save until the trap has given it back, unless the save is
// damaged, and names a sink that no ring could have gone down.
claim before Saved.forget_ring(_, _) {
  Household.open_trap returned some(_) or saving.sink_named returned none
}

// A house is taken apart only to undo a move, to load what's saved, or with the player's yes.
claim never uses game.clear_site except [game.take_back, saving.load_house, question.act_on_yes]
claim before question.act_on_yes(_) { dialog.confirm returned true }

task show_first_house {
  if sharing.use_up_link() is some(link) {
    await sharing.follow(link)
  } else {
    saving.load_house(saving.saved_job)
  }
}

view Page() {
  <main
    class="workshop light"
    class.scrolling={screen.frame.scrolls}
    class.small-house={screen.is_house_small}
    style.--picture-height="{screen.frame.height}px"
    on.keydown={keys.press(event)}
  >
    <header class="masthead">
      <h1>"The Dollhouse Plumber"</h1>
      <div class="masthead-buttons">
        <JobsButton/>
        <ShareButton/>
        <HandbookButton/>
      </div>
    </header>
    <Tray/>
    <div id="stage" class="stage" tabindex="-1">
      <Stage/>
      <Commentary/>
      <Verdict/>
      <HintBanner place={:under_picture}/>
    </div>
    <Notebook/>
    <dialog.ConfirmDialog/>
    <toasts.ToastList/>
  </main>
}
