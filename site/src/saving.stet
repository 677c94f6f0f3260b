// Keeps each job's house in the browser, and brings it back. saved.stet says what a save holds.
import storage
import widgets/toasts
import ./game
import ./rules/jobs { Job }
import ./rules/plans { readable_moves, write_plan }
import ./rules/rooms { Room }
import ./saved { nothing_saved }

// The house that a newcomer finds.
const show_home = "k1Bl-p1Cl-b1Dr-b2Bl-w2Cr"

live slot = storage.slot("dollhouse", nothing_saved, on.outside_change: load_house(@saved_job))

// Every tab has this job open, except one that's asking about a link.
pub live saved_job: Job = Job.from_name(@slot.value.job) else :own_house

pub live best_bills = @slot.value.best_bills
pub live jobs = Job.all.filter(job => job != :visit or @slot.value.plans.has(job.name))

// The page and the save agree on whose ring is lost.
tested claim @slot.value.lost_rings.get(game.job.name) == game.household.lost?.owner.name()

pub fn save_house() {
  name = game.job.name
  plan = write_plan(game.moves)
  final_bill = if game.progress == :finished { some(game.house.bill()) } else { none }
  lost_ring = game.household.lost?.owner.name()
  @slot.change(it => {
    it.open(name)
    it.keep_house(name, plan, lost_ring)
    if final_bill is some(bill) { it.keep_bill(name, bill) }
  })
}

pub fn forget_ring() {
  name = game.job.name
  @slot.change(it => it.forget_ring(name))
}

// The other tabs follow, since the save says which job is open.
pub fn switch_to(job: Job) {
  @slot.change(it => it.open(job.name))
  load_house(job)
}

// Shows this job's saved house, in this tab alone.
pub fn load_house(job: Job) {
  first_plan = if job == :own_house { show_home } else { "" }
  plan = copy @slot.value.plans.get(job.name) else first_plan
  game.clear_site(job)
  game.replay(readable_moves(plan))
  if @slot.is_unreadable {
    report_loss("Your saved houses couldn't be restored.")
  } else if write_plan(game.moves) != plan {
    report_loss("Part of the house couldn't be restored.")
  }

  // A ring that was left in the pipes has had time to reach the trap.
  owner = @slot.value.lost_rings.get(job.name) else return
  if sink_named(owner) is some(room) { game.put_ring_in_trap(room) } else { forget_ring() }
}

// The next move saves over what was left out, so this stays until the player has seen it.
action report_loss(words: Text) {
  skip if running

  _ = await toasts.show_with_button(words, "OK", kind: :warning, duration: 0s)
}

// For a saved ring's owner, this is none only if the save is damaged.
fn sink_named(plot_name: Str) -> Room? {
  game.working_sinks.first_where(room => room.plot.name() == plot_name)
}
