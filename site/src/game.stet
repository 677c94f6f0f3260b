// The state of the page: the job, its house, and whatever is playing out in it.
import router
import widgets/dialog
import widgets/toasts
import ./picture/chase { Chase }
import ./picture/shift { Shift }
import ./residents { residents_of }
import ./rules/house { Move }
import ./rules/household { Household }
import ./rules/jobs { Job }
import ./rules/plans { read_link }
import ./rules/rooms { Room }
import ./saving

pub var job = Job.own_house

// The plumber always does the same thing, so the moves are enough to rebuild the house.
pub var moves: List<Move> = []
pub var household = Household()
pub var shift = Shift()
pub var chase: Chase? = none

// The room of the doll who has just been given her ring back.
pub var reunion: Room? = none

// A commission has just been finished, and its housewarming is yet to be spoiled.
pub var is_housewarming = false

pub live house = @household.house
pub live wet_pipes = @house.wet_pipes()
pub live progress = @job.progress(@house)
pub live free_plots = @job.plots().filter(plot => @house.shell.can_build_on(plot))

live ring_loser = @household.lost?.owner

// A doll who has lost her ring comes first, then those with a complaint, and then the newest.
pub live dolls = residents_of(@house, @ring_loser)
  .reversed()
  .sorted_by(doll => (not doll.has_lost_ring, not doll.is_cross()))

pub live working_sinks = @house.rooms().filter(room => @household.plughole(room.plot) is not none)
pub live is_ring_lost = @household.lost is not none

// A lost ring is always being followed.
tested claim @is_ring_lost == (@chase is not none)

// Pipes can't be taken out while there's a ring in them.
pub live can_take_back = not @moves.is_empty() and not @is_ring_lost

pub fn open(chosen: Job) {
  if @is_ring_lost { say_ring_comes_first() } else if chosen != @job { saving.switch_to(chosen) }
}

// Another tab can lose a ring while a dialog is open.
fn say_ring_comes_first() {
  toasts.show("A ring has just been lost. Give it back first, and then try again.", kind: :warning)
}

// Every move waits for a lost ring.
pub fn allows(move: Move) -> Bool {
  not @is_ring_lost and @job.allows(@house, move) and @house.allows(move)
}

pub fn make(move: Move) {
  if not allows(move) { return }
  runs = @household.make(move) else return
  @moves.push(move)
  @shift.take_on(runs)
  @reunion = none
  @is_housewarming = @progress == :finished
  saving.save_house()
}

pub fn take_back() {
  if not @can_take_back { return }
  earlier = @moves[..@moves.size - 1].list()
  clear_site(@job)
  replay(earlier)
  saving.save_house()
}

pub action start_over() {
  skip if running

  await ask_to_replace(
    [],
    "Take the whole house down?",
    "Every room and pipe goes back in the box.",
    "Take it down",
  )
}

// Another tab can change the house while the question is open, and a yes is only for this one.
fn ask_to_replace(take plan: List<Move>, question: Str, detail: Str, accept: Str) {
  asked_about = (@job, copy @moves)
  is_sure = await dialog.confirm(question, detail: detail, accept: accept, is_destructive: true)
  if not is_sure { return }
  if (@job, @moves) != asked_about {
    toasts.show("The house changed in another tab, so nothing was taken down.", kind: :warning)
  } else if @is_ring_lost {
    say_ring_comes_first()
  } else {
    replace_house(plan)
  }
}

fn replace_house(take plan: List<Move>) {
  clear_site(@job)
  replay(plan)
  saving.save_house()
}

// Leaves an empty site for this job. No house is taken down in any other way, and app.stet says who
// may do it.
pub fn clear_site(next_job: Job) {
  @job = next_job
  @household = Household()
  @moves = []
  settle()
}

// Makes these moves at once, with no plumber to watch, and skips any that can't be made.
pub fn replay(plan: [Move]) {
  for move in plan {
    if @job.allows(@house, move) and @household.make(move) is not none { @moves.push(move) }
  }

  settle()
}

// Cuts short whatever was playing out.
fn settle() {
  @chase = none
  @shift = Shift()
  @reunion = none
  @is_housewarming = false
}

pub fn drop_ring(room: Room) {
  start_chase(room)
  saving.save_house()
}

fn start_chase(room: Room) {
  if not @household.drop_ring(room.plot) { return }

  // The plumber finishes at once, so that the ring is never seen in a pipe that isn't drawn yet.
  settle()
  @chase = Chase(room)
}

// The highest sink gives the longest ride.
pub fn drop_highest_ring() {
  room = copy @working_sinks.max_by(room => room.plot.storey) else return
  drop_ring(room)
}

pub fn skip_to_trap() {
  if edit @chase is some(chase) { chase.skip(edit @household) }
}

pub fn put_ring_in_trap(room: Room) {
  start_chase(room)
  skip_to_trap()
}

pub fn open_trap() {
  owner = @household.open_trap() else return
  @chase = none
  @reunion = @house.shell.rooms.get(owner)
  saving.forget_ring()
}

task end_reunion {
  run while @reunion is not none

  await sleep(2.5s)
  @reunion = none
}

pub live is_still = @shift.is_over() and (@chase?.is_over() else true)

pub fn advance(seconds: F64) {
  @shift.advance(seconds)
  if edit @chase is some(chase) { chase.advance(edit @household, seconds) }
}

task load {
  link = router.query("house") else return saving.load_house(saving.saved_job)

  // The link is used up, so that a reload doesn't undo what the visitor adds.
  router.replace("/")
  if read_link(link) is some(plan) {
    await visit(plan)
  } else {
    saving.load_house(saving.saved_job)
    toasts.show("The house in that link couldn't be read.", kind: :warning)
  }
}

// A link's house takes the place of the last one, unless that would take a lost ring with it. If
// the link lacks any of the last one's moves, they may be the visitor's own, so the visitor
// decides.
fn visit(take plan: List<Move>) {
  // The last house is shown in this tab alone, and the open job is saved only with the link's.
  saving.load_house(:visit)
  if @is_ring_lost {
    toasts.show(
      "A ring is still lost in the last house you visited. Give it back, and open the link again.",
      kind: :warning,
      duration: 0s,
    )
  } else if plan.size >= @moves.size and plan[..@moves.size] == @moves {
    replay(plan[@moves.size..])
    saving.save_house()
  } else {
    await ask_to_replace(
      plan,
      "Replace this house with the one in the link?",
      "There's room for one friend's house. This one would go, with anything that you added to it.",
      "Replace it",
    )
  }

  if @job != saving.saved_job { saving.load_house(saving.saved_job) }
}
