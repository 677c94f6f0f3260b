import ../rules/helpers { many_moves, settled }

type FrameMs = Int where 10 <= it <= 100

fn is_between(point: Point, top: Point, bottom: Point) -> Bool {
  x = top.x + (bottom.x - top.x) * (point.y - top.y) / (bottom.y - top.y)
  top.y <= point.y <= bottom.y and (point.x - x).abs() < 0.01
}

test "from any sink, a ring is drawn in the pipe that the rules have it in" (
  seed: u64,
  frame: FrameMs,
) {
  var household = Household()
  for move in many_moves(seed) { _ = household.make(settled(household.house, move)) }
  for room in household.house.rooms() {
    if not household.drop_ring(room.plot) { continue }
    plughole = point_of(household.lost?.spot else panic("it was just dropped"))
    var chase = Chase(room), elapsed_ms = 0
    while not chase.is_over() {
      last_y = chase.position.y
      chase.advance(edit household, F64(frame) / 1000.0)
      elapsed_ms += frame
      expect chase.position.y >= last_y and elapsed_ms < 30_000
      if chase.position.y < plughole.y { continue }

      spot = household.lost?.spot else panic("the trap hasn't been opened")
      lower_end = household.house.pipes.get(spot).map(point_of) else sieve
      expect is_between(chase.position, point_of(spot), lower_end)
    }

    expect household.open_trap() == room.plot
  }
}
