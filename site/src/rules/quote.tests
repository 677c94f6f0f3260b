import ./helpers { many_moves, settled }
import ./model { Model }

// The plain model plays the move, and says what the player should have been told.
test "a quote's words give the price, and each drain that's mended or stranded" (seed: u64) {
  var house = House(), model = Model {}
  for wanted in many_moves(seed) {
    move = settled(house, wanted)
    were_stranded = model.stranded_drains()
    if not model.build(move) { continue }
    words = quote_for(house, move).words()
    runs = house.make(move) else panic("the model allowed it")
    for run in runs { model.lay(run.spots) }

    (price, are_stranded) = (runs.sum(run => run.price), model.stranded_drains())
    stranded = are_stranded.count(drain => not were_stranded.has(drain))
    mended = were_stranded.count(drain => not are_stranded.has(drain))
    expect if price > 0 { " {words}".ends_with(" {price}¢") } else { not words.contains("¢") }
    expect words.starts_with("{stranded} won't drain") == (stranded > 0)
    expect words.contains("Mends {mended} ") == (mended > 0)
  }
}
