// A lost ring's way down, as it's seen. The rules move it from spot to spot, and this fills in
// between them.
import ../rules/grid { trap }
import ../rules/household { Household }
import ../rules/rooms { Room }
import ./layout { Point, point_of }

// The ring teeters over the sink for long enough that the camera can get there.
const teetering_seconds = 1.8
const teetering_speed = 8.0
const rolling_speed = 125.0

const sieve = point_of(trap).plus(0.0, 32.0)

pub fn finger_of_doll_in(room: Room) -> Point {
  point_of(room.under_floor(1)).plus(if room.side == :left { -11.0 } else { 11.0 }, -52.0)
}

// The house is as it was, and the same ring is lost.
spec fn has_only_rolled(was: Household, now: Household) -> Bool {
  identical(now.house, was.house) and now.lost?.owner == was.lost?.owner
}

pub type Chase { pub readonly position: Point, seconds: F64 = 0.0, is_in_pipes: Bool = false }

pub fn Chase.new(room: Room) -> Chase { Chase { position: finger_of_doll_in(room) } }

pub fn Chase.is_over(self) -> Bool { @position == sieve }

pub fn Chase.advance(edit self, edit household: Household, seconds: F64) {
  claim has_only_rolled(old household, household)

  here = point_of(household.lost?.spot else return)
  @seconds += seconds
  if @seconds < teetering_seconds {
    var slip = teetering_speed * seconds
    _ = @position.travel(Point { x: here.x, y: @position.y }, edit slip)
    return
  }

  var distance = rolling_speed * seconds
  if not @is_in_pipes and not @position.travel(here, edit distance) { return }
  @is_in_pipes = true
  while household.next_spot() is some(next) {
    if not @position.travel(point_of(next), edit distance) { return }
    household.roll_ring()
  }

  _ = @position.travel(sieve, edit distance)
}

pub fn Chase.skip(edit self, edit household: Household) {
  claim has_only_rolled(old household, household)

  // No ring gets stuck on the way.
  claim terminates
  claim if old household.lost is some(ring) { household.place_of_ring(ring.owner) == :in_trap }

  while household.next_spot() is not none { household.roll_ring() }
  @position = sieve
  @is_in_pipes = true
  @seconds = teetering_seconds
}
