// How the plumber finds the cheapest run from a drain to the plumbing that's already there.
import ./grid { Across, Level, Spot, trap }
import ./shell { Shell, is_one_length }

// For each spot that has a pipe, the spot that it empties into.
pub type Pipes = Map<Spot, Spot>

// The spots that new pipe passes through, from the top. The price is in cents.
pub data Run { spots: List<Spot>, price: Int }

pub const price_of_drop = 1
pub const price_of_slope = 3
pub const price_of_half_wall = 5

pub fn price_of_length(from: Spot, to: Spot) -> Int {
  if from.is_at_wall_height() or to.is_at_wall_height() { return price_of_half_wall }
  if from.across == to.across { price_of_drop } else { price_of_slope }
}

pub fn is_drained(pipes: Pipes, spot: Spot) -> Bool { spot == trap or pipes.has(spot) }

// A run may be laid if each of its lengths may, and it stops at the first plumbing that it meets.
pub spec fn is_run(shell: Shell, pipes: Pipes, start: Spot, spots: [Spot]) -> Bool {
  if spots.size == 0 or spots[0] != start { return false }
  if is_drained(pipes, start) { return spots.size == 1 }
  spots.size > 1 and shell.can_lay(start, spots[1]) and is_run(shell, pipes, spots[1], spots[1..])
}

pub spec fn price_of(spots: [Spot]) -> Int {
  if spots.size < 2 { 0 } else { price_of_length(spots[0], spots[1]) + price_of(spots[1..]) }
}

// The answer is a run that no other undercuts. It's none only if there's no run at all.
pub spec fn is_cheapest(shell: Shell, pipes: Pipes, start: Spot, answer: Run?) -> Bool {
  is_honest = if answer is some(run) {
    is_run(shell, pipes, start, run.spots) and run.price == price_of(run.spots)
  } else {
    true
  }

  is_honest and every other: List<Spot> {
    if is_run(shell, pipes, start, other) { answer is some(run) and run.price <= price_of(other) }
  }
}

// No run could reach the trap from here, even in a house that had no pipes yet.
pub spec fn is_cut_off(shell: Shell, start: Spot) -> Bool {
  every spots: List<Spot> { not is_run(shell, Map(), start, spots) }
}

pub proof fn is_cut_off_below(shell: Shell, start: Spot, next: Spot) {
  claim if is_cut_off(shell, start) and shell.can_lay(start, next) { is_cut_off(shell, next) }

  prove every spots: List<Spot> {
    if is_cut_off(shell, start) and shell.can_lay(start, next) {
      not is_run(shell, Map(), next, spots)
    }
  } by {
    is_short(shell, next, spots)
    if is_run(shell, Map(), next, spots) {
      longer = [start] + spots
      prove longer[1..] == spots
    }
  }
}

// A list has a largest size, but a run is never too long to take one more spot.
proof fn is_short(shell: Shell, start: Spot, spots: [Spot]) {
  decreases spots.size
  claim if is_run(shell, Map(), start, spots) { spots.size <= start.level + 1 }

  if spots.size > 1 { is_short(shell, spots[1], spots[1..]) }
}

// More doorways never give a drain a way down.
pub proof fn stays_cut_off(was: Shell, now: Shell, start: Spot) {
  require identical(now.rooms, was.rooms) and every spot in was.doorways { now.doorways.has(spot) }
  claim if is_cut_off(was, start) { is_cut_off(now, start) }

  prove every spots: List<Spot> {
    if is_run(now, Map(), start, spots) { is_run(was, Map(), start, spots) }
  } by {
    was_a_run(was, now, start, spots)
  }
}

proof fn was_a_run(was: Shell, now: Shell, start: Spot, spots: [Spot]) {
  require identical(now.rooms, was.rooms) and every spot in was.doorways { now.doorways.has(spot) }
  decreases spots.size
  claim if is_run(now, Map(), start, spots) { is_run(was, Map(), start, spots) }

  if spots.size > 1 { was_a_run(was, now, spots[1], spots[1..]) }
}

pub fn cheapest_run(shell: Shell, pipes: Pipes, start: Spot) -> Run? {
  claim is_cheapest(shell, pipes, start, result)
  claim if result is none { is_cut_off(shell, start) }

  var known = Map<Spot, Run?>()
  search(shell, pipes, start, edit known)
}

// Pipes only fall, so the best run from a spot is one length and then the best run from below.
fn search(shell: Shell, pipes: Pipes, start: Spot, edit known: Map<Spot, Run?>) -> Run? {
  proved require every spot, answer in known { is_cheapest(shell, pipes, spot, answer) }
  proved require every spot, answer in known {
    if answer is none { is_cut_off(shell, spot) }
  }

  claim every spot, answer in known { is_cheapest(shell, pipes, spot, answer) }
  claim every spot, answer in known {
    if answer is none { is_cut_off(shell, spot) }
  }

  claim is_cheapest(shell, pipes, start, result)
  claim if result is none { is_cut_off(shell, start) }

  if is_drained(pipes, start) { return Run { spots: [start], price: 0 } }
  if known.get(start) is some(answer) { return answer }

  var best: Run? = none
  for next in spots_below(start) {
    if not shell.can_lay(start, next) { continue }
    rest = search(shell, pipes, next, edit known) else continue
    price = price_of_length(start, next) + rest.price
    if best is some(run) and run.price <= price { continue }
    best = Run { spots: [start] + rest.spots, price }
  }

  known[start] = best
  best
}

// Straight down comes first, and so wins a tie. That keeps a run low, where more of the later
// drains can fall into it.
fn spots_below(spot: Spot) -> List<Spot> {
  claim every next: Spot {
    if is_one_length(spot, next) { result.has(next) }
  }

  level = Level.of(spot.level - 1) else return []
  var spots: List<Spot> = [Spot { across: spot.across, level }]
  if Across.of(spot.across - 1) is some(across) { spots.push(Spot { across, level }) }
  if Across.of(spot.across + 1) is some(across) { spots.push(Spot { across, level }) }
  spots
}
