// The state of the page: the house that's being built.
import ./picture/shift { Shift }
import ./residents { residents_of }
import ./rules/grid { Plot, Side }
import ./rules/house { Move }
import ./rules/household { Household }
import ./rules/rooms { Kind, Room }

// The plumber always does the same thing, so the moves are enough to rebuild the house.
pub var moves = show_home()
pub var household = built_by(show_home())
pub var shift = Shift()

pub live house = @household.house

// Those with a complaint come first, and then the newest arrivals.
pub live dolls = residents_of(@house).reversed().sorted_by(doll => not doll.is_cross())

pub fn make(move: Move) {
  runs = @household.make(move) else return
  @moves.push(move)
  @shift.take_on(runs)
}

pub fn take_back() {
  _ = @moves.pop()
  rebuild()
}

pub fn start_over() {
  @moves = []
  rebuild()
}

fn rebuild() {
  @household = built_by(@moves)
  @shift = Shift()
}

pub live is_still = @shift.is_over()

pub fn advance(seconds: F64) { @shift.advance(seconds) }

// The house that a newcomer finds.
fn show_home() -> List<Move> {
  [
    add(:kitchen, 1, 0, :left),
    add(:parlor, 2, 0, :left),
    add(:bedroom, 3, 0, :right),
    add(:bedroom, 1, 1, :left),
    add(:bathroom, 2, 1, :right),
  ]
}

fn add(kind: Kind, column: Int, storey: Int, side: Side) -> Move {
  :add(Room { plot: Plot { column, storey }, kind, side })
}

fn built_by(moves: [Move]) -> Household {
  var built = Household()
  for move in moves { _ = built.make(move) }
  built
}
