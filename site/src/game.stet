// The state of the page: the job, its house, and whatever is playing out in it.
import router
import storage
import widgets/dialog
import widgets/toasts
import ./picture/chase { Chase }
import ./picture/shift { Shift }
import ./residents { residents_of }
import ./rules/house { Move }
import ./rules/household { Household }
import ./rules/jobs { Job }
import ./rules/plans { read_link, readable_moves, write_plan }
import ./rules/rooms { Room }
import ./saved { nothing_saved }

// The house that a newcomer finds.
const show_home = "k1Bl-p1Cl-b1Dr-b2Bl-w2Cr"

live slot = storage.slot("dollhouse", nothing_saved, on.outside_change: restore(@saved_job))
live saved_job: Job = Job.from_name(@slot.value.job) else :own_house

pub var job = Job.own_house

// The plumber always does the same thing, so the moves are enough to rebuild the house.
pub var moves: List<Move> = []
pub var household = Household()
pub var shift = Shift()
pub var chase: Chase? = none

// The room of the doll who has just been given her ring back.
pub var reunion: Room? = none

// A commission has just been finished, and its housewarming is yet to be spoiled.
pub var is_housewarming = false

pub live house = @household.house
pub live wet_pipes = @house.wet_pipes()
pub live progress = @job.progress(@house)
pub live free_plots = @job.plots().filter(plot => @house.shell.can_build_on(plot))
pub live best_bills = @slot.value.best_bills
pub live jobs = Job.all.filter(job => job != :visit or @slot.value.plans.has(job.name))

live ring_loser = @household.lost?.owner

// A doll who has lost her ring comes first, then those with a complaint, and then the newest.
pub live dolls = residents_of(@house, @ring_loser)
  .reversed()
  .sorted_by(doll => (not doll.has_lost_ring, not doll.is_cross()))

pub live working_sinks = @house.rooms().filter(room => @household.plughole(room.plot) is not none)
pub live is_ring_lost = @household.lost is not none

// The page and the save agree on whose ring is lost, and a lost ring is always being followed.
tested claim @slot.value.lost_rings.get(@job.name) == @household.lost?.owner.name()
tested claim @is_ring_lost == (@chase is not none)

// Pipes can't be taken out while there's a ring in them.
pub live can_take_back = not @moves.is_empty() and not @is_ring_lost

pub fn open(chosen: Job) {
  if @is_ring_lost {
    say_ring_comes_first()
  } else if chosen != @job {
    @slot.change(it => it.open(chosen.name))
    restore(chosen)
  }
}

// Another tab can lose a ring while a dialog is open.
fn say_ring_comes_first() {
  toasts.show("A ring has just been lost. Give it back first, and then try again.", kind: :warning)
}

// Every move waits for a lost ring.
pub fn allows(move: Move) -> Bool {
  not @is_ring_lost and @job.allows(@house, move) and @house.allows(move)
}

pub fn make(move: Move) {
  if not allows(move) { return }
  runs = @household.make(move) else return
  @moves.push(move)
  @shift.take_on(runs)
  @reunion = none
  @is_housewarming = @progress == :finished
  save()
}

pub fn take_back() {
  if not @can_take_back { return }
  rebuild(@moves[..@moves.size - 1].list())
  save()
}

pub action start_over() {
  skip if running

  await ask_to_replace(
    [],
    "Take the whole house down?",
    "Every room and pipe goes back in the box.",
    "Take it down",
  )
}

// Another tab can change the house while the question is open, and a yes is only for this one.
fn ask_to_replace(take plan: List<Move>, question: Str, detail: Str, accept: Str) {
  asked_about = (@job, copy @moves)
  is_sure = await dialog.confirm(question, detail: detail, accept: accept, is_destructive: true)
  if not is_sure { return }
  if (@job, @moves) != asked_about {
    toasts.show("The house changed in another tab, so nothing was taken down.", kind: :warning)
  } else if @is_ring_lost {
    say_ring_comes_first()
  } else {
    replace_house(plan)
  }
}

fn replace_house(take plan: List<Move>) {
  rebuild(plan)
  save()
}

fn rebuild(take plan: List<Move>) {
  @household = Household()
  @moves = []
  build_on(plan)
}

fn build_on(plan: [Move]) {
  for move in plan {
    if @job.allows(@house, move) and @household.make(move) is not none { @moves.push(move) }
  }

  settle()
}

// Cuts short whatever was playing out.
fn settle() {
  @chase = none
  @shift = Shift()
  @reunion = none
  @is_housewarming = false
}

pub fn drop_ring(room: Room) {
  start_chase(room)
  save()
}

fn start_chase(room: Room) {
  if not @household.drop_ring(room.plot) { return }

  // The plumber finishes at once, so that the ring is never seen in a pipe that isn't drawn yet.
  settle()
  @chase = Chase(room)
}

// The highest sink gives the longest ride.
pub fn drop_highest_ring() {
  room = copy @working_sinks.max_by(room => room.plot.storey) else return
  drop_ring(room)
}

pub fn skip_to_trap() {
  if edit @chase is some(chase) { chase.skip(edit @household) }
}

pub fn open_trap() {
  owner = @household.open_trap() else return
  @chase = none
  @reunion = @house.shell.rooms.get(owner)
  forget_ring()
}

fn forget_ring() {
  name = @job.name
  @slot.change(it => it.forget_ring(name))
}

task end_reunion {
  run while @reunion is not none

  await sleep(2.5s)
  @reunion = none
}

pub live is_still = @shift.is_over() and (@chase?.is_over() else true)

pub fn advance(seconds: F64) {
  @shift.advance(seconds)
  if edit @chase is some(chase) { chase.advance(edit @household, seconds) }
}

fn save() {
  name = @job.name
  plan = write_plan(@moves)
  final_bill = if @progress == :finished { some(@house.bill()) } else { none }
  lost_ring = @household.lost?.owner.name()
  @slot.change(it => {
    it.open(name)
    it.keep_house(name, plan, lost_ring)
    if final_bill is some(bill) { it.keep_bill(name, bill) }
  })
}

fn restore(chosen: Job) {
  @job = chosen
  first_plan = if @job == :own_house { show_home } else { "" }
  plan = copy @slot.value.plans.get(@job.name) else first_plan
  rebuild(readable_moves(plan))
  if @slot.is_unreadable {
    report_loss("Your saved houses couldn't be restored.")
  } else if write_plan(@moves) != plan {
    report_loss("Part of the house couldn't be restored.")
  }

  // A ring that was left in the pipes has had time to reach the trap.
  owner = @slot.value.lost_rings.get(@job.name) else return
  if sink_named(owner) is some(room) {
    start_chase(room)
    skip_to_trap()
  } else {
    forget_ring()
  }
}

// The next move saves over what was left out, so this stays until the player has seen it.
action report_loss(words: Text) {
  skip if running

  _ = await toasts.show_with_button(words, "OK", kind: :warning, duration: 0s)
}

// For a saved ring's owner, this is none only if the save is damaged.
fn sink_named(plot_name: Str) -> Room? {
  @working_sinks.first_where(room => room.plot.name() == plot_name)
}

task load {
  link = router.query("house") else return restore(@saved_job)

  // The link is used up, so that a reload doesn't undo what the visitor adds.
  router.replace("/")
  if read_link(link) is some(plan) {
    await visit(plan)
  } else {
    restore(@saved_job)
    toasts.show("The house in that link couldn't be read.", kind: :warning)
  }
}

// A link's house takes the place of the last one, unless that would take a lost ring with it. If
// the link lacks any of the last one's moves, they may be the visitor's own, so the visitor
// decides.
fn visit(take plan: List<Move>) {
  // The last house is shown in this tab alone, and the open job is saved only with the link's.
  restore(:visit)
  if @is_ring_lost {
    toasts.show(
      "A ring is still lost in the last house you visited. Give it back, and open the link again.",
      kind: :warning,
      duration: 0s,
    )
  } else if plan.size >= @moves.size and plan[..@moves.size] == @moves {
    build_on(plan[@moves.size..])
    save()
  } else {
    await ask_to_replace(
      plan,
      "Replace this house with the one in the link?",
      "There's room for one friend's house. This one would go, with anything that you added to it.",
      "Replace it",
    )
  }

  if @job != @saved_job { restore(@saved_job) }
}
