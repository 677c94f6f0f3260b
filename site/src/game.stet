// The state of the page: the house that's being built.
import ./picture/chase { Chase }
import ./picture/shift { Shift }
import ./residents { residents_of }
import ./rules/grid { Plot, Side }
import ./rules/house { Move }
import ./rules/household { Household }
import ./rules/rooms { Kind, Room }

// The plumber always does the same thing, so the moves are enough to rebuild the house.
pub var moves = show_home()
pub var household = built_by(show_home())
pub var shift = Shift()
pub var chase: Chase? = none

// The room of the doll who has just been given her ring back.
pub var reunion: Room? = none

pub live house = @household.house

// Those with a complaint come first, and then the newest arrivals.
pub live dolls = residents_of(@house).reversed().sorted_by(doll => not doll.is_cross())

pub live working_sinks = @house.rooms().filter(room => @household.plughole(room.plot) is not none)
pub live is_ring_lost = @household.lost is not none

// Pipes can't be taken out while there's a ring in them.
pub live can_take_back = not @moves.is_empty() and not @is_ring_lost

pub fn make(move: Move) {
  runs = @household.make(move) else return
  @moves.push(move)
  @shift.take_on(runs)
  @reunion = none
}

pub fn take_back() {
  if not @can_take_back { return }
  _ = @moves.pop()
  rebuild()
}

pub fn start_over() {
  if not @can_take_back { return }
  @moves = []
  rebuild()
}

fn rebuild() {
  @household = built_by(@moves)
  @shift = Shift()
  @reunion = none
}

pub fn drop_ring(room: Room) {
  if not @household.drop_ring(room.plot) { return }

  // The plumber finishes at once, so that the ring is never seen in a pipe that isn't drawn yet.
  @shift = Shift()
  @chase = Chase(room)
  @reunion = none
}

// The highest sink gives the longest ride.
pub fn drop_highest_ring() {
  room = copy @working_sinks.max_by(room => room.plot.storey) else return
  drop_ring(room)
}

pub fn skip_to_trap() {
  if edit @chase is some(chase) { chase.skip(edit @household) }
}

pub fn open_trap() {
  owner = @household.open_trap() else return
  @chase = none
  @reunion = @house.shell.rooms.get(owner)
}

task end_reunion {
  run while @reunion is not none

  await sleep(2.5s)
  @reunion = none
}

pub live is_still = @shift.is_over() and (@chase?.is_over() else true)

pub fn advance(seconds: F64) {
  @shift.advance(seconds)
  if edit @chase is some(chase) { chase.advance(edit @household, seconds) }
}

// The house that a newcomer finds.
fn show_home() -> List<Move> {
  [
    add(:kitchen, 1, 0, :left),
    add(:parlor, 2, 0, :left),
    add(:bedroom, 3, 0, :right),
    add(:bedroom, 1, 1, :left),
    add(:bathroom, 2, 1, :right),
  ]
}

fn add(kind: Kind, column: Int, storey: Int, side: Side) -> Move {
  :add(Room { plot: Plot { column, storey }, kind, side })
}

fn built_by(moves: [Move]) -> Household {
  var built = Household()
  for move in moves { _ = built.make(move) }
  built
}
