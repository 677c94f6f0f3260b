import ./helpers { add, house_of, many_moves, refit }
import ./walk { Step, grown, walk }

// The plain model plays the move, and says what the player should have been told.
test "a quote's words give the price, and each drain that's mended or stranded" (seed: u64) {
  for step in walk(many_moves(seed)) {
    Step { was, move, runs, now } = step
    words = quote_for(was.house, move).words()
    price = runs.sum(run => run.price) + now.model.fees - was.model.fees
    stranded = now.model.stranded_by(move)
    mended = was.model.stranded_drains().count(drain => now.model.pipes.has(drain))
    expect if price > 0 { " {words}".ends_with(" {price}¢") } else { not words.contains("¢") }
    expect words.starts_with("{stranded} won't drain") == (stranded > 0)
    expect words.contains("Mends {mended} ") == (mended > 0)
  }
}

test "a refit's quote counts a fixture that wouldn't drain before either, and mends none" {
  parlors = List.filled_by(5, column => add(:parlor, column, 0))
  house = house_of(parlors + [add(:kitchen, 2, 1)])
  expect quote_for(house, refit(:bathroom, 2, 1)).words() == "3 won't drain, 5¢"
  expect quote_for(house, refit(:parlor, 2, 1)).words() == "5¢"
}

test "a move that isn't allowed is quoted no pipes and no price" (seed: u64, move: Move) {
  house = grown(many_moves(seed)).house
  if house.allows(move) { return }
  quoted = quote_for(house, move)
  expect quoted.new_pipes.is_empty() and quoted.price == 0 and quoted.mended == 0
}
