// A list of moves as a short line of text, to keep in the browser or to send in a link.
//
// "k1Bl-p1Cr-x1B" builds a kitchen on 1B and a flipped parlor on 1C, and bricks up their doorway.
// "d1B" would knock that through again. An "r" before a room makes it a refit.
import ./grid { Plot, Side, all_plots }
import ./house { House, Move }
import ./rooms { Kind, Room }

table letter_for(kind: Kind) -> Str {
  :bathroom => "w"
  :kitchen  => "k"
  :parlor   => "p"
  :bedroom  => "b"
}

pub fn write_plan(moves: [Move]) -> Text { moves.map(write_move).join("-") }

fn write_move(move: Move) -> Text {
  match move {
    :add(room) => write_room(room)
    :brick_up(plot) => "x{plot.name()}"
    :knock_through(plot) => "d{plot.name()}"
    :refit(room) => "r{write_room(room)}"
  }
}

fn write_room(room: Room) -> Text {
  "{letter_for(room.kind)}{room.plot.name()}{room.side.name[..1]}"
}

// Returns none if any part isn't a move. Whether the moves are allowed is for the house to say.
pub fn read_plan(plan: Str) -> List<Move>? {
  moves = readable_moves(plan)
  if write_plan(moves) == plan { moves } else { none }
}

// Returns none unless the link has some moves, and each can be made in its turn on an empty site.
pub fn read_link(link: Str) -> List<Move>? {
  // Nothing in a link is skipped or read as something else.
  claim if result is some(moves) { write_plan(moves) == link and not moves.is_empty() }

  moves = try read_plan(link)
  var house = House()
  for move in moves { _ = try house.make(move) }
  if moves.is_empty() { none } else { moves }
}

// Skips each part that isn't a move.
pub fn readable_moves(plan: Str) -> List<Move> {
  var moves = List<Move>()
  known = Map.of(all_plots().flat_map(moves_on), move => (write_move(move), move))
  for word in plan.split('-') {
    if known.get(word) is some(move) { moves.push(move) }
  }

  moves
}

fn moves_on(plot: Plot) -> List<Move> {
  var moves: List<Move> = [:brick_up(plot), :knock_through(plot)]
  for kind in Kind.all {
    for side in Side.all {
      room = Room { plot, kind, side }
      moves.push(:add(room))
      moves.push(:refit(room))
    }
  }

  moves
}

test "a plan reads back as it was written" (moves: List<Move>) {
  expect read_plan(write_plan(moves)) == moves
}

test "a plan's words mean what saved plans rely on" {
  (b1, c2) = (Plot { column: 1, storey: 0 }, Plot { column: 2, storey: 1 })
  moves: List<Move> = [:add(Room { plot: c2, kind: :bathroom, side: :right }), :brick_up(b1)]
  expect read_plan("w2Cr-x1B") == moves
  expect read_plan("d1B") == [Move.knock_through(b1)]
  expect read_plan("rk2Cr") == [Move.refit(Room { plot: c2, kind: :kitchen, side: :right })]
}

expect read_plan(each("k1B", "k5Al", "k1Fl", "k1Bl-", "é", "k1Bl-nonsense")) is none
expect read_plan(each("r", "r1Bl", "rk1B", "rx1B", "rrk1Bl")) is none
expect read_plan(each("d", "d1", "d1Bl", "d1F", "d5A", "rd1B")) is none
