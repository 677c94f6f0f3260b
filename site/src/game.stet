// The state of the page: the job, its house, and whatever is playing out in it.
import ./picture/chase { Chase }
import ./picture/shift { Shift }
import ./residents { residents_of }
import ./rules/house { Move }
import ./rules/household { Household }
import ./rules/jobs { Job }
import ./rules/rooms { Room }
import ./saving

pub var job = Job.own_house

// The plumber always does the same thing, so the moves are enough to rebuild the house.
pub var moves: List<Move> = []
pub var household = Household()
pub var shift = Shift()
pub var chase: Chase? = none

// The room of the doll who has just been given her ring back.
pub var reunion: Room? = none

// A commission has just been finished, and its housewarming is yet to be spoiled.
pub var is_housewarming = false

pub live house = @household.house
pub live wet_pipes = @house.wet_pipes()
pub live progress = @job.progress(@house)
pub live free_plots = @job.plots().filter(plot => @house.shell.can_build_on(plot))

live ring_loser = @household.lost?.owner

// A doll who has lost her ring comes first, then those with a complaint, and then the newest.
pub live dolls = residents_of(@house, @ring_loser)
  .reversed()
  .sorted_by(doll => (not doll.has_lost_ring, not doll.is_cross()))

pub live working_sinks = @house.rooms().filter(room => @household.plughole(room.plot) is not none)
pub live is_ring_lost = @household.lost is not none

// A lost ring is always being followed.
tested claim @is_ring_lost == (@chase is not none)

// Pipes can't be taken out while there's a ring in them.
pub live can_take_back = not @moves.is_empty() and not @is_ring_lost

// Every move waits for a lost ring.
pub fn allows(move: Move) -> Bool {
  not @is_ring_lost and @job.allows(@house, move) and @house.allows(move)
}

pub fn make(move: Move) {
  if not allows(move) { return }
  runs = @household.make(move) else return
  @moves.push(move)
  @shift.take_on(runs)
  @reunion = none
  @is_housewarming = @progress == :finished
  saving.save_house()
}

pub fn take_back() {
  if not @can_take_back { return }
  earlier = @moves[..@moves.size - 1].list()
  clear_site(@job)
  replay(earlier)
  saving.save_house()
}

// Leaves an empty site for this job. No house is taken down in any other way, and app.stet says who
// may do it.
pub fn clear_site(next_job: Job) {
  @job = next_job
  @household = Household()
  @moves = []
  settle()
}

// Makes these moves at once, with no plumber to watch, and skips any that can't be made.
pub fn replay(plan: [Move]) {
  for move in plan {
    if @job.allows(@house, move) and @household.make(move) is not none { @moves.push(move) }
  }

  settle()
}

// Cuts short whatever was playing out.
fn settle() {
  @chase = none
  @shift = Shift()
  @reunion = none
  @is_housewarming = false
}

pub fn drop_ring(room: Room) {
  start_chase(room)
  saving.save_house()
}

fn start_chase(room: Room) {
  if not @household.drop_ring(room.plot) { return }

  // The plumber finishes at once, so that the ring is never seen in a pipe that isn't drawn yet.
  settle()
  @chase = Chase(room)
}

// The highest sink gives the longest ride.
pub fn drop_highest_ring() {
  room = copy @working_sinks.max_by(room => room.plot.storey) else return
  drop_ring(room)
}

pub fn skip_to_trap() {
  if edit @chase is some(chase) { chase.skip(edit @household) }
}

pub fn put_ring_in_trap(room: Room) {
  start_chase(room)
  skip_to_trap()
}

pub fn open_trap() {
  owner = @household.open_trap() else return
  @chase = none
  @reunion = @house.shell.rooms.get(owner)
  saving.forget_ring()
}

task end_reunion {
  run while @reunion is not none

  await sleep(2.5s)
  @reunion = none
}

pub live is_still = @shift.is_over() and (@chase?.is_over() else true)

pub fn advance(seconds: F64) {
  @shift.advance(seconds)
  if edit @chase is some(chase) { chase.advance(edit @household, seconds) }
}
