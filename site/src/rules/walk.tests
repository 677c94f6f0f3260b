// Grows a house and the plain model side by side, for the tests that compare them.
import ./helpers { settled }
import ./house { House, Move }
import ./model { Model }
import ./plumber { Run }

pub data Pair { house: House = House(), model: Model = Model {} }

// Makes the move in both, which have to agree on whether it's allowed. Returns the runs that were
// laid, or none if it isn't.
pub fn Pair.make(edit self, move: Move) -> List<Run>? {
  is_allowed = @model.build(move)
  expect @house.allows(move) == is_allowed
  runs = @house.make(move)
  expect (runs is not none) == is_allowed
  for run in runs else [] { @model.lay(run.spots) }
  runs
}

// A move that was made, and how things stood before and after it.
pub data Step { was: Pair, move: Move, runs: List<Run>, now: Pair }

// Settles each move in turn, and makes those that are then allowed.
pub fn walk(moves: [Move]) -> List<Step> {
  var pair = Pair {}, steps = List<Step>()
  for wanted in moves {
    (was, move) = (copy pair, settled(pair.house, wanted))
    if pair.make(move) is some(runs) { steps.push(Step { was, move, runs, now: pair }) }
  }

  steps
}

// Where the walk ends.
pub fn grown(moves: [Move]) -> Pair { walk(moves).last()?.now else Pair {} }
