// A slow, plain model of a house. It's told only the moves and the runs that were laid, and calls
// none of the code that it checks, so its numbers are written out.
import ./grid { Spot }
import ./house { Move }
import ./rooms { Room }

// A spot, as steps across and levels up.
pub type Cell = (Int, Int)

pub fn cell(spot: Spot) -> Cell { (spot.across, spot.level) }

pub data Model {
  rooms: List<Room> = [],
  doorways: Set<Cell> = Set(),
  pipes: Map<Cell, Cell> = Map(),
  fees: Int = 0,
}

pub fn left_wall(room: Room) -> Cell { (room.plot.column * 4, room.plot.storey * 8 + 11) }
pub fn right_wall(room: Room) -> Cell { (room.plot.column * 4 + 4, room.plot.storey * 8 + 11) }

// The sink's drain comes first, and then the toilet's and the bath's.
pub fn drains_of(room: Room) -> List<Cell> {
  (left, wall) = left_wall(room)
  count = match room.kind {
    :bathroom => 3
    :kitchen => 1
    :parlor | :bedroom => 0
  }

  List.filled_by(
    count,
    i => (if room.side == :left { left + 1 + i } else { left + 3 - i }, wall - 1),
  )
}

// Does the carpenter's part of a move. Returns false if the move isn't allowed.
pub fn Model.build(edit self, move: Move) -> Bool {
  match move {
    :brick_up(plot) => @doorways.swap_remove((plot.column * 4 + 4, plot.storey * 8 + 11))
    :knock_through(plot) => {
      wall = (plot.column * 4 + 4, plot.storey * 8 + 11)
      if not @bricked_walls().has(wall) or @pipes.has(wall) { return false }
      @doorways.add(wall)
      true
    }
    :add(room) => {
      height = @rooms.count(other => other.plot.column == room.plot.column)
      if room.plot.storey != height { return false }
      @rooms.push(room)
      for wall in @party_walls(room) {
        if not @pipes.has(wall) { @doorways.add(wall) }
      }

      true
    }
    :refit(room) => {
      at = @rooms.find_where(other => other.plot == room.plot) else return false
      if @rooms[at].kind == room.kind and @rooms[at].side == room.side { return false }
      @rooms[at] = room
      @fees += 5
      true
    }
  }
}

pub fn Model.lay(edit self, spots: [Spot]) {
  for i in 1..spots.size { @pipes[cell(spots[i - 1])] = cell(spots[i]) }
}

pub fn Model.party_walls(self, room: Room) -> List<Cell> {
  [left_wall(room), right_wall(room)].filter(
    wall => @rooms.count(other => wall == left_wall(other) or wall == right_wall(other)) == 2
  )
}

pub fn Model.bricked_walls(self) -> Set<Cell> {
  Set.of(@rooms.flat_map(room => @party_walls(room)).filter(wall => not @doorways.has(wall)))
}

pub fn Model.stranded_drains(self) -> List<Cell> {
  @rooms.flat_map(drains_of).filter(drain => not @pipes.has(drain))
}

// Once a move is made, these are the drains that it has fitted and left without a pipe.
pub fn Model.stranded_by(self, move: Move) -> Int {
  match move {
    :add(room) | :refit(room) => drains_of(room).count(drain => not @pipes.has(drain))
    :brick_up(_) | :knock_through(_) => 0
  }
}

// A pipe is wet if it's a fixture's drain, or a wet pipe on the level above empties into it.
pub fn Model.wet_pipes(self) -> Set<Cell> {
  var wet = Set.of(@rooms.flat_map(drains_of).filter(drain => @pipes.has(drain)))
  for y in reverse 2..=42 {
    for x in 0..=20 {
      if wet.has((x, y)) and @pipes.get((x, y)) is some(below) { wet.add(below) }
    }
  }

  wet
}

// Where pipes fit.
pub fn Model.hollows(self) -> Set<Cell> {
  var hollows = Set<Cell>()
  for x in 0..=20 {
    for y in 0..=10 { hollows.add((x, y)) }
  }

  for room in @rooms {
    (left, wall) = left_wall(room)
    hollows.add((left, wall))
    hollows.add((left + 4, wall))
    for x in left..=left + 4 {
      for y in wall + 1..=wall + 7 { hollows.add((x, y)) }
    }
  }

  for doorway in @doorways { hollows.swap_remove(doorway) }
  hollows
}

// Floods prices down from the drain, where the plumber works up from the bottom.
pub fn Model.price_from(self, drain: Cell) -> Int? {
  hollows = @hollows()
  var row = Map<Int, Int>(), offers = List<Int>()
  row[drain.0] = 0
  for y in reverse 0..drain.1 {
    is_wall = [10, 11, 18, 19, 26, 27, 34, 35].has(y)
    var next_row = Map<Int, Int>()
    for from, spent in row {
      for x in from - 1..=from + 1 {
        if not hollows.has((x, y)) or (is_wall and x != from) { continue }
        price = spent + if is_wall { 5 } else if x == from { 1 } else { 3 }
        if (x, y) == (10, 0) or @pipes.has((x, y)) { offers.push(price) }
        next_row[x] = min(price, next_row.get(x) else price)
      }
    }

    row = next_row
  }

  offers.min()
}
