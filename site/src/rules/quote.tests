import ./helpers { many_moves, settled }
import ./model { Model }

// The plain model plays the move, and says what the player should have been told.
test "a quote's words give the price, and each drain that's mended or left dry" (seed: u64) {
  var house = House(), model = Model {}
  for wanted in many_moves(seed) {
    move = settled(house, wanted)
    were_dry = model.dry_drains()
    if not model.build(move) { continue }
    words = quote_for(house, move).words()
    runs = house.make(move) else panic("the model allowed it")
    for run in runs { model.lay(run.spots) }

    (price, are_dry) = (runs.sum(run => run.price), model.dry_drains())
    stranded = are_dry.count(drain => not were_dry.has(drain))
    mended = were_dry.count(drain => not are_dry.has(drain))
    expect if price > 0 { " {words}".ends_with(" {price}¢") } else { not words.contains("¢") }
    expect words.starts_with("{stranded} won't drain") == (stranded > 0)
    expect words.contains("Mends {mended} ") == (mended > 0)
  }
}
