// Shorthand for building houses in tests.
import ./grid { Plot, Side }
import ./house { House, Move }
import ./rooms { Kind, Room }

pub fn add(kind: Kind, column: Int, storey: Int, side: Side = :left) -> Move {
  :add(Room { plot: Plot { column, storey }, kind, side })
}

pub fn house_of(moves: [Move]) -> House {
  var house = House()
  for move in moves { _ = house.make(move) else panic("the move isn't allowed") }
  house
}
