import ./grid { all_plots }
import ./helpers { add, house_of }

fn prices(runs: List<Run>?) -> List<Int> { (runs else []).map(run => run.price) }

test "a bathroom's three drains share one run" {
  var house = House()
  expect prices(house.make(add(:bathroom, 0, 0))) == [1 + 9 * 3, 2, 3]
  expect house.bill() == 33
  expect house.shell.fixtures().all(fixture => house.is_working(fixture))
}

test "a room can't float, or take a plot twice" {
  var house = house_of([add(:parlor, 0, 0)])
  expect house.make(add(:kitchen, 1, 1)) is none
  expect house.make(add(:kitchen, 0, 0)) is none
  expect house.make(:brick_up(Plot { column: 0, storey: 0 })) is none
}

test "neighbors get a doorway, unless a pipe was in that wall first" {
  wall = Plot { column: 1, storey: 0 }.wall(:right)
  door_first = house_of([add(:parlor, 1, 0), add(:parlor, 2, 0), add(:kitchen, 1, 1)])
  expect door_first.shell.doorways.has(wall) and not door_first.pipes.has(wall)
  pipe_first = house_of([add(:parlor, 1, 0), add(:kitchen, 1, 1), add(:parlor, 2, 0)])
  expect pipe_first.pipes.has(wall) and pipe_first.shell.doorways.is_empty()
}

test "a house with no pipes has a doorway in every inner wall, up to the top storey" {
  house = house_of(all_plots().map(plot => add(:parlor, plot.column, plot.storey)))
  expect house.shell.doorways.size == 16
  expect house.shell.doorways.has(Spot { across: each(4, 8, 12, 16), level: each(11, 19, 27, 35) })
}

test "bricking up a doorway lets the plumber reach a stranded sink" {
  var house = house_of(List.filled_by(5, column => add(:parlor, column, 0)))
  expect prices(house.make(add(:kitchen, 2, 1))) == []
  sink = house.shell.fixtures()[0]
  expect not house.is_working(sink)
  expect prices(house.make(:brick_up(Plot { column: 1, storey: 0 }))) == [8 + 10 + 14]
  expect house.is_working(sink)
}

// Generated moves seldom fit, so this lets each room fall to the lowest free plot in its column.
fn settled(house: House, move: Move) -> Move {
  :add(room) = move else return move
  free = all_plots()
    .first_where(plot => plot.column == room.plot.column and house.shell.can_build_on(plot))
  :add(Room { ..room, plot: free else room.plot })
}

// Where pipes fit, worked out from the rooms without the code under test.
fn model_hollows(house: House) -> Set<(Int, Int)> {
  var hollows = Set<(Int, Int)>()
  for x in 0..=20 {
    for y in 0..=10 { hollows.add((x, y)) }
  }

  for room in house.rooms() {
    (left, wall) = (room.plot.column * 4, room.plot.storey * 8 + 11)
    hollows.add((left, wall))
    hollows.add((left + 4, wall))
    for x in left..=left + 4 {
      for y in wall + 1..=wall + 7 { hollows.add((x, y)) }
    }
  }

  for doorway in house.shell.doorways { hollows.swap_remove((doorway.across, doorway.level)) }
  hollows
}

// Floods prices down from the drain, where the plumber works up from the bottom.
fn model_price(hollows: Set<(Int, Int)>, drained: Set<(Int, Int)>, drain: Spot) -> Int? {
  var row = Map<Int, Int>(), offers = List<Int>()
  row[drain.across] = 0
  for y in reverse 0..Int(drain.level) {
    is_wall = [10, 11, 18, 19, 26, 27, 34, 35].has(y)
    var next_row = Map<Int, Int>()
    for from, spent in row {
      for x in from - 1..=from + 1 {
        if not hollows.has((x, y)) or (is_wall and x != from) { continue }
        price = spent + if is_wall { 5 } else if x == from { 1 } else { 3 }
        if drained.has((x, y)) { offers.push(price) }
        next_row[x] = min(price, next_row.get(x) else price)
      }
    }

    row = next_row
  }

  offers.min()
}

test "every run costs what a plain model says, and the bill is their sum" (moves: List<Move>) {
  var house = House(), drained = Set.of([(10, 0)]), total = 0
  for move in moves {
    runs = house.make(settled(house, move)) else continue
    hollows = model_hollows(house)
    for run in runs {
      expect model_price(hollows, drained, run.spots[0]) == run.price
      for spot in run.spots { drained.add((spot.across, spot.level)) }
      total += run.price
    }

    expect house.bill() == total and house.pipes.size == drained.size - 1
    for spot in drained { expect hollows.has(spot) }
    for fixture in house.shell.fixtures() {
      expect house.is_working(fixture) == (model_price(hollows, drained, fixture.drain) is not none)
    }
  }
}
