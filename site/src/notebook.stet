// The plumber's notebook, beside the picture: his figures, and what the dolls have told him.
import icons { Icon }
import ./commissions { Brief }
import ./game
import ./picture/doll { Head, face_for }
import ./residents { Resident, doll_name, doll_number }
import ./rules/opinions { downpipes }
import ./tray

pub view Notebook() {
  <aside class="notebook">
    <Brief/>
    <Figures/>
    <Mischief/>
    <section>
      <h2>"Overheard"</h2>
      if game.dolls.is_empty() {
        <p class="muted">"Nobody lives here yet. A doll moves into each room that you add."</p>
      }
      <ul class="remarks">
        for resident in game.dolls key resident.room.plot { <Remark resident={resident}/> }
      </ul>
    </section>
  </aside>
}

view Figures() {
  live fixtures = game.house.shell.fixtures().size

  <dl class="figures">
    <div><dt>"Bill"</dt><dd>"{game.house.bill()}¢"</dd></div>
    <div>
      <dt>"Draining"</dt><dd>"{@fixtures - game.house.out_of_order().size} of {@fixtures}"</dd>
    </div>
    <div><dt>"Downpipes"</dt><dd>"{downpipes(game.house)}"</dd></div>
  </dl>
}

view Mischief() {
  <div class="mischief">
    <button
      class="primary"
      disabled={game.is_ring_lost or game.working_sinks.is_empty()}
      on.click={game.drop_highest_ring()}
    >
      <Icon name={icons.gem}/>"Lose a ring"
    </button>
    <small>
      if game.working_sinks.is_empty() {
        "That takes a working sink."
      } else if not tray.is_refitting {
        "Or pick any working sink."
      }
    </small>
  </div>
}

view Remark(resident: Resident) {
  live plot = resident.room.plot

  <li class.cross={resident.is_cross()} class.admiring={resident.opinion == :admires}>
    <svg class="inked" viewBox="-19 -21 38 38" aria-hidden="true">
      <Head number={doll_number(@plot)} face={face_for(resident.opinion)}/>
    </svg>
    <q>{resident.remark()}</q>
    <small>"{doll_name(@plot)}, {resident.room.kind.name} {@plot.name()}"</small>
  </li>
}
