// What a move would lead to, which the plumber tells the player before it's made.
import ./house { House, Move }
import ./plumber { Pipes }

// `stranded` is how many more fixtures would be out of order. It's negative for a repair.
pub data Quote { new_pipes: Pipes, price: Int, stranded: Int }

pub fn quote_for(house: House, move: Move) -> Quote {
  var after = copy house
  _ = after.make(move)
  var new_pipes = copy after.pipes
  new_pipes.retain((spot, _) => not house.pipes.has(spot))
  Quote {
    new_pipes,
    price: after.bill() - house.bill(),
    stranded: after.out_of_order().size - house.out_of_order().size,
  }
}
