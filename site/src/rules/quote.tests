import ./helpers { add, house_of, many_moves, refit, settled }
import ./model { Model }

// The plain model plays the move, and says what the player should have been told.
test "a quote's words give the price, and each drain that's mended or stranded" (seed: u64) {
  var house = House(), model = Model {}
  for wanted in many_moves(seed) {
    move = settled(house, wanted)
    (old_fees, were_stranded) = (model.fees, model.stranded_drains())
    if not model.build(move) { continue }
    words = quote_for(house, move).words()
    runs = house.make(move) else panic("the model allowed it")
    for run in runs { model.lay(run.spots) }

    price = runs.sum(run => run.price) + model.fees - old_fees
    stranded = model.stranded_by(move)
    mended = were_stranded.count(drain => model.pipes.has(drain))
    expect if price > 0 { " {words}".ends_with(" {price}¢") } else { not words.contains("¢") }
    expect words.starts_with("{stranded} won't drain") == (stranded > 0)
    expect words.contains("Mends {mended} ") == (mended > 0)
  }
}

test "a refit's quote counts a fixture that wouldn't drain before either, and mends none" {
  parlors = List.filled_by(5, column => add(:parlor, column, 0))
  house = house_of(parlors + [add(:kitchen, 2, 1)])
  expect quote_for(house, refit(:bathroom, 2, 1)).words() == "3 won't drain, 5¢"
  expect quote_for(house, refit(:parlor, 2, 1)).words() == "5¢"
}
