// Shorthand for building houses in tests.
import random
import ./grid { Plot, Side, all_plots }
import ./house { House, Move }
import ./rooms { Kind, Room }

pub fn add(kind: Kind, column: Int, storey: Int, side: Side = :left) -> Move {
  :add(Room { plot: Plot { column, storey }, kind, side })
}

pub fn refit(kind: Kind, column: Int, storey: Int, side: Side = :left) -> Move {
  :refit(Room { plot: Plot { column, storey }, kind, side })
}

pub fn knock(column: Int, storey: Int) -> Move { :knock_through(Plot { column, storey }) }

pub fn house_of(moves: [Move]) -> House {
  var house = House()
  for move in moves { _ = house.make(move) else panic("the move isn't allowed") }
  house
}

// Generated moves seldom fit, so this lets each room fall to the lowest free plot in its column,
// each refit to a room that's built, and each knock to the nearest bricks, pipe or no pipe.
pub fn settled(house: House, move: Move) -> Move {
  if move is :knock_through(wanted) {
    nearest = all_plots()
      .filter(plot => house.shell.is_bricked(plot))
      .min_by(plot => (plot.column - wanted.column).abs() + (plot.storey - wanted.storey).abs())
    return :knock_through(nearest else wanted)
  }

  if move is :refit(wanted) {
    built = house.rooms()
      .filter(room => room.plot.column == wanted.plot.column)
      .min_by(room => (room.plot.storey - wanted.plot.storey).abs())
    return :refit(Room { ..wanted, plot: built?.plot else wanted.plot })
  }

  :add(room) = move else return move
  free = all_plots()
    .first_where(plot => plot.column == room.plot.column and house.shell.can_build_on(plot))
  :add(Room { ..room, plot: free else room.plot })
}

// What a seed's moves have besides rooms and bricks. The moves come in rounds, with a room or some
// bricks in each. Of every three rounds, about `refits` have a refit too. If there are knocks,
// about one has more bricks and a knock.
pub data Mix { refits: Int, has_knocks: Bool }

// A third of the seeds give no refits, and half of them no knocks.
pub fn mix_for(seed: u64) -> Mix { Mix { refits: Int(seed % 3), has_knocks: seed % 4 >= 2 } }

// How many moves this many rounds come to, on average.
pub fn Mix.moves_in(self, rounds: Int) -> Int {
  rounds * (3 + @refits + if @has_knocks { 2 } else { 0 }) / 3
}

// Once they're settled, these fill most of a house. A generated list seldom gets to the top storey.
pub fn many_moves(seed: u64) -> List<Move> {
  mix = mix_for(seed)
  var dice = random.new(seed), refit_dice = random.new(~seed), moves = List<Move>()
  var knock_dice = random.new(seed +% 1)
  for _ in 0..36 {
    room = any_room(edit dice)
    moves.push(if dice.below(3) == 0 { :brick_up(room.plot) } else { :add(room) })
    if refit_dice.below(3) < mix.refits { moves.push(:refit(any_room(edit refit_dice))) }
    if mix.has_knocks and knock_dice.below(3) == 0 {
      // These bricks are aimed low, where there's more often a doorway to take them.
      plot = any_room(edit knock_dice).plot
      moves.push(:brick_up(Plot { ..plot, storey: plot.storey / 3 }))
      moves.push(:knock_through(any_room(edit knock_dice).plot))
    }
  }

  moves
}

fn any_room(edit dice: random.Rng) -> Room {
  plot = all_plots()[dice.below(20)]
  Room { plot, kind: Kind.all[dice.below(4)], side: Side.all[dice.below(2)] }
}
