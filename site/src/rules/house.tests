import ./grid { all_plots }
import ./helpers { add, house_of, knock, many_moves, refit }
import ./model { Model, cell }
import ./quote { quote_for }
import ./walk { Pair, Step, grown, walk }

fn prices(runs: List<Run>?) -> List<Int> { (runs else []).map(run => run.price) }

test "a bathroom's three drains share one run" {
  var house = House()
  expect prices(house.make(add(:bathroom, 0, 0))) == [1 + 9 * 3, 2, 3]
  expect house.bill() == 33
  expect house.shell.fixtures().all(fixture => house.is_working(fixture))
}

test "a room can't float, or take a plot twice" {
  var house = house_of([add(:parlor, 0, 0)])
  expect house.make(add(:kitchen, 1, 1)) is none
  expect house.make(add(:kitchen, 0, 0)) is none
  expect house.make(:brick_up(Plot { column: 0, storey: 0 })) is none
}

test "neighbors get a doorway, unless a pipe was in that wall first" {
  wall = Plot { column: 1, storey: 0 }.wall(:right)
  door_first = house_of([add(:parlor, 1, 0), add(:parlor, 2, 0), add(:kitchen, 1, 1)])
  expect door_first.shell.doorways.has(wall) and not door_first.pipes.has(wall)
  pipe_first = house_of([add(:parlor, 1, 0), add(:kitchen, 1, 1), add(:parlor, 2, 0)])
  expect pipe_first.pipes.has(wall) and pipe_first.shell.doorways.is_empty()
}

test "a house with no pipes has a doorway in every inner wall, up to the top storey" {
  house = house_of(all_plots().map(plot => add(:parlor, plot.column, plot.storey)))
  expect house.shell.doorways.size == 16
  expect house.shell.doorways.has(Spot { across: each(4, 8, 12, 16), level: each(11, 19, 27, 35) })
}

test "bricking up a doorway lets the plumber reach a stranded sink" {
  var house = house_of(List.filled_by(5, column => add(:parlor, column, 0)))
  expect prices(house.make(add(:kitchen, 2, 1))) == []
  sink = house.shell.fixtures()[0]
  expect not house.is_working(sink)
  expect prices(house.make(:brick_up(Plot { column: 1, storey: 0 }))) == [8 + 10 + 14]
  expect house.is_working(sink)
}

test "a refit needs a built room, and has to change it" {
  var house = house_of([add(:kitchen, 1, 0)])
  expect house.make(each(refit(:kitchen, 1, 0), refit(:parlor, 2, 0), refit(:parlor, 1, 1))) is none
  expect house.bill() == 20
}

test "a refit costs 5¢ and its new pipe, and an open top is used for nothing" {
  var house = house_of([add(:kitchen, 0, 0)])
  expect prices(house.make(refit(:parlor, 0, 0))) == [] and house.bill() == 28 + 5

  // The sink stands where the kitchen's did, and the bath and the toilet fall into its run.
  expect prices(house.make(refit(:bathroom, 0, 0))) == [3, 2]
  expect house.bill() == 28 + 5 + 5 + 5 and house.out_of_order().is_empty()
}

test "a dry pipe keeps a doorway out of its wall" {
  house =
    house_of([add(:parlor, 1, 0), add(:kitchen, 1, 1), refit(:parlor, 1, 1), add(:parlor, 2, 0)])
  expect house.wet_pipes().is_empty() and house.shell.doorways.is_empty()
}

test "knocking through opens one wall for nothing, and it can be bricked up again" {
  (a1, b1) = (Plot { column: 0, storey: 0 }, Plot { column: 1, storey: 0 })
  rooms = [add(:kitchen, 0, 0), add(:parlor, 1, 0), add(:parlor, 2, 0)]
  var house = house_of(rooms + [Move.brick_up(a1), Move.brick_up(b1)])
  expect house.make(knock(1, 0)) == some([])
  expect house.shell.doorways == Set.of([b1.wall(:right)]) and house.bill() == 28
  expect house.make(:brick_up(b1)) is not none and house.shell.doorways.is_empty()
}

test "an outside wall, a doorway and an empty plot can't be knocked through" {
  var house = house_of([add(:parlor, 3, 0), add(:parlor, 4, 0), add(:parlor, 3, 1)])
  expect house.make(each(knock(2, 0), knock(3, 0), knock(4, 0), knock(3, 1), knock(0, 3))) is none
}

test "a wall with a pipe in it can't be knocked through, however it got there, wet or dry" {
  (left, right, upstairs) = (add(:parlor, 1, 0), add(:parlor, 2, 0), add(:kitchen, 1, 1))
  bricks = Move.brick_up(Plot { column: 1, storey: 0 })
  var house = house_of(each<List<Move>>([left, upstairs, right], [left, right, bricks, upstairs]))
  if each(false, true) { expect house.make(refit(:parlor, 1, 1)) is not none }
  expect house.pipes.has(Spot { across: 8, level: 11 }) and house.make(knock(1, 0)) is none
}

test "a later pipe has to go round a doorway that was knocked through" {
  parlors = List.filled_by(5, column => add(:parlor, column, 0))
  var house = house_of(parlors + [Move.brick_up(Plot { column: 1, storey: 0 }), knock(1, 0)])
  expect prices(house.make(add(:kitchen, 2, 1))) == [] and house.out_of_order().size == 1
}

fn check_against_model(moves: [Move]) {
  var total = 0
  for step in walk(moves) {
    total += step.runs.sum(run => run.price)
    expect step.now.house.bill() == total + step.now.model.fees
    check_runs(step)
    check_house(step.now.house, step.now.model)
    check_quote(step)
  }
}

// This takes the model through the move again, to price each run at the moment that it was laid.
fn check_runs(step: Step) {
  var model = copy step.was.model
  expect model.build(step.move)
  if step.move is :knock_through(_) { expect step.runs.is_empty() }

  // The dearest fixture comes first, by the prices before any of these runs was laid.
  estimates = step.runs.filter_map(run => model.price_from(cell(run.spots[0])))
  expect estimates == estimates.sorted().reversed()

  for run in step.runs {
    drain = cell(run.spots[0])
    expect model.stranded_drains().has(drain) and model.price_from(drain) == run.price
    model.lay(run.spots)
  }
}

fn check_house(house: House, model: Model) {
  expect house.rooms() == model.rooms
  expect Set.of(house.shell.doorways.map(cell)) == model.doorways
  expect house.pipes.size == model.pipes.size
  expect house.pipes.all((from, to) => model.pipes.get(cell(from)) == cell(to))
  wet = house.wet_pipes()
  expect Set.of(wet.keys().map(cell)) == model.wet_pipes()
  if model.fees == 0 { expect wet == house.pipes }
  hollows = model.hollows()
  expect model.pipes.all((from, to) => hollows.has(from) and hollows.has(to))
  expect house.out_of_order().map(fixture => cell(fixture.drain)) == model.stranded_drains()
  for fixture in house.shell.fixtures() {
    expect house.is_working(fixture) == (model.price_from(cell(fixture.drain)) is not none)
  }
}

// The move did just what its quote said.
fn check_quote(step: Step) {
  quoted = quote_for(step.was.house, step.move)
  (was, now) = (step.was.model, step.now.model)
  were_stranded = was.stranded_drains()
  expect quoted.price == step.runs.sum(run => run.price) + now.fees - was.fees
  expect quoted.stranded == now.stranded_by(step.move)
  expect quoted.mended == were_stranded.count(drain => now.pipes.has(drain))
  if step.move is not :refit(_) {
    expect quoted.stranded - quoted.mended == now.stranded_drains().size - were_stranded.size
  }

  expect quoted.new_pipes.size == now.pipes.size - was.pipes.size
  for from, to in quoted.new_pipes {
    expect not was.pipes.has(cell(from)) and now.pipes.get(cell(from)) == cell(to)
  }
}

test "the doorways, drains, runs, bill and quotes are what a plain model says" (moves: List<Move>) {
  check_against_model(moves)
}

test "a house that's nearly full agrees with the model too" (seed: u64) {
  check_against_model(many_moves(seed))
}

test "the model agrees on which of a house's twenty walls can be knocked through" (seed: u64) {
  Pair { house, model } = grown(many_moves(seed))
  for plot in all_plots() {
    var trial = copy model
    expect house.allows(:knock_through(plot)) == trial.build(:knock_through(plot))
  }
}
