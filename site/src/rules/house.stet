// A house and its plumbing. Only this file can change them, so its claims hold for every house.
import ./grid { Plot, Side, Spot, trap }
import ./plumber {
  Pipes, Run, cheapest_run, is_cheapest, is_cut_off, is_cut_off_below, is_drained, is_run,
  stays_cut_off,
}
import ./rooms { Fixture, Room }
import ./shell { Shell }

// What a player can do. `brick_up` closes the doorway in a plot's right-hand wall, and
// `knock_through` opens one there. `refit` has a built room as it's to become.
pub type Move = add(Room) | brick_up(Plot) | knock_through(Plot) | refit(Room)

pub const price_of_refit = 5

pub type House {
  pub readonly shell: Shell = Shell {},
  pub readonly pipes: Pipes = Map(),
  refits: Int = 0,
}
  // Every pipe empties into another pipe, or into the trap.
  claim every _, to in @pipes { is_drained(@pipes, to) }
  // Every pipe is one that the building allows.
  claim every from, to in @pipes { @shell.can_lay(from, to) }
  // The room that's found by a plot is the one that stands there.
  claim every plot, room in @shell.rooms { room.plot == plot }
  // A doorway has a room on each side of it.
  claim every spot in @shell.doorways {
    every side: Side {
      any plot, _ in @shell.rooms { plot.wall(side) == spot }
    }
  }
  // No room floats.
  claim every plot, _ in @shell.rooms {
    plot.storey == 0 or @shell.rooms.has(Plot { ..plot, storey: plot.storey - 1 })
  }
  // Nothing moves or takes out a pipe, not even a method that's added later.
  claim every method {
    every from, to in old @pipes { @pipes.get(from) == to }
  }

pub fn House.new() -> House { House {} }

pub fn House.rooms(self) -> List<Room> { @shell.rooms.values() }

pub fn House.is_working(self, fixture: Fixture) -> Bool {
  claim if result {
    @pipes.has(fixture.drain) and @way_down(fixture.drain).last() == trap
  }

  @pipes.has(fixture.drain)
}

pub fn House.out_of_order(self) -> List<Fixture> {
  @shell.fixtures().filter(fixture => not @is_working(fixture))
}

// What all the pipes and refits cost, in cents.
pub fn House.bill(self) -> Int {
  var cents = @refits * price_of_refit
  for from, to in @pipes { cents += plumber.price_of_length(from, to) }
  cents
}

// The spots that water passes through from `start`, until the pipes end.
pub fn House.way_down(self, start: Spot) -> List<Spot> {
  decreases start.level
  claim terminates
  claim result.first() == start

  // Water that enters any pipe reaches the trap, and so the sewer.
  claim if @pipes.has(start) { result.last() == trap }

  // It goes by connected pipes, downhill all the way, and never through a doorway.
  claim every i in 1..result.size { @pipes.get(result[i - 1]) == result[i] }
  claim every i in 1..result.size { result[i].level < result[i - 1].level }
  claim if @pipes.has(start) {
    every spot in result { not @shell.doorways.has(spot) }
  }

  next = @pipes.get(start) else return [start]
  [start] + @way_down(next)
}

// Some fixture drains through the length of pipe that starts at this spot.
pub spec fn is_wet(house: House, spot: Spot) -> Bool {
  house.pipes.has(spot)
    and any fixture in house.shell.fixtures() { house.way_down(fixture.drain).has(spot) }
}

pub fn House.wet_pipes(self) -> Pipes {
  claim every spot: Spot { result.has(spot) == is_wet(self, spot) }
  claim every from, to in result { @pipes.get(from) == to }

  var wet: Pipes = Map()
  fixtures = @shell.fixtures()
  for i, fixture in fixtures {
    invariant is_whole_part(wet, @pipes) and every from, _ in wet { is_wet(self, from) }
    invariant every done in fixtures[..i] { wet.has(done.drain) == @pipes.has(done.drain) }

    @soak(fixture.drain, edit wet)
  }

  prove every fixture in fixtures {
    if wet.has(fixture.drain) {
      every spot in @way_down(fixture.drain) { is_drained(wet, spot) }
    }
  } by {
    stays_in(self, wet, fixture.drain)
  }

  wet
}

// Follows the water from `start`, until it meets pipe that's known to be wet.
fn House.soak(self, start: Spot, edit wet: Pipes) {
  proved require is_whole_part(wet, @pipes) and every from, _ in wet { is_wet(self, from) }
  proved require if @pipes.has(start) { is_wet(self, start) }
  claim is_whole_part(wet, @pipes) and every from, _ in wet { is_wet(self, from) }
  claim wet.has(start) == @pipes.has(start) and every from, _ in old wet { wet.has(from) }

  if wet.has(start) { return }
  next = @pipes.get(start) else return
  @soak(next, edit wet)
  wet[start] = next
}

// These are some of the pipes, and each comes with all those below it.
spec fn is_whole_part(part: Pipes, pipes: Pipes) -> Bool {
  every from, to in part { pipes.get(from) == to and is_drained(part, to) }
}

proof fn stays_in(house: House, part: Pipes, start: Spot) {
  require is_whole_part(part, house.pipes)
  decreases start.level
  claim if is_drained(part, start) {
    every spot in house.way_down(start) { is_drained(part, spot) }
  }

  if part.get(start) is some(next) { stays_in(house, part, next) }
}

// New pipes don't divert the water in old ones.
proof fn keeps_its_way(was: House, now: House, start: Spot) {
  require every from, to in was.pipes { now.pipes.get(from) == to }
  decreases start.level
  claim if is_drained(was.pipes, start) { now.way_down(start) == was.way_down(start) }

  if was.pipes.get(start) is some(next) { keeps_its_way(was, now, next) }
}

// Only a refit can leave a pipe dry.
pub proof fn stays_wet(was: House, now: House, spot: Spot) {
  require every from, to in was.pipes { now.pipes.get(from) == to }
  require every plot, room in was.shell.rooms { now.shell.rooms.get(plot) == room }
  claim if is_wet(was, spot) { is_wet(now, spot) }

  prove every fixture in was.shell.fixtures() {
    if was.pipes.has(fixture.drain) { now.way_down(fixture.drain) == was.way_down(fixture.drain) }
  } by {
    keeps_its_way(was, now, fixture.drain)
  }
}

// The plumber has connected every fixture that he can.
pub spec fn is_fully_plumbed(house: House) -> Bool {
  every fixture in house.shell.fixtures() {
    house.pipes.has(fixture.drain) or is_cut_off(house.shell, fixture.drain)
  }
}

// A spot that's cut off has no pipe, since that would lead to the trap.
proof fn has_no_pipe(house: House, start: Spot) {
  decreases start.level
  claim if is_cut_off(house.shell, start) { not is_drained(house.pipes, start) }

  if start == trap { prove is_run(house.shell, Map(), start, [start]) }
  if house.pipes.get(start) is some(next) {
    is_cut_off_below(house.shell, start, next)
    has_no_pipe(house, next)
  }
}

// Nor can a run from there meet one.
proof fn has_no_run(house: House, start: Spot, spots: [Spot]) {
  decreases spots.size
  claim if is_cut_off(house.shell, start) { not is_run(house.shell, house.pipes, start, spots) }

  has_no_pipe(house, start)
  if spots.size > 1 {
    is_cut_off_below(house.shell, start, spots[1])
    has_no_run(house, spots[1], spots[1..])
  }
}

pub fn House.allows(self, move: Move) -> Bool {
  // Any wall between two rooms can be knocked through, unless it has a doorway or a pipe.
  claim if move is :knock_through(plot) {
    wall = plot.wall(:right)
    result
      == (@shell.rooms.has(plot)
        and (any other, _ in @shell.rooms { other.wall(:left) == wall })
        and not @shell.doorways.has(wall)
        and not @pipes.has(wall))
  }

  match move {
    :add(room) => @shell.can_build_on(room.plot)
    :brick_up(plot) => @shell.doorways.has(plot.wall(:right))
    :refit(room) => @shell.rooms.get(room.plot) is some(built) and built != room

    // No pipe may cross a doorway, or be moved out of its way, even if it's dry.
    :knock_through(plot) => @shell.is_bricked(plot) and not @pipes.has(plot.wall(:right))
  }
}

// The move changes the rooms and the doorways in this way, and in no other.
pub spec fn is_carpentry(was: House, move: Move, now: Shell) -> Bool {
  match move {
    :add(room) => {
      has_its_rooms = every plot: Plot {
        now.rooms.get(plot) == if plot == room.plot { room } else { was.shell.rooms.get(plot) }
      }

      has_its_rooms and every spot: Spot {
        is_cut = is_party_wall(was.shell, room.plot, spot) and not was.pipes.has(spot)
        now.doorways.has(spot) == (was.shell.doorways.has(spot) or is_cut)
      }
    }
    :brick_up(plot) => identical(now.rooms, was.shell.rooms) and every spot: Spot {
      now.doorways.has(spot) == (was.shell.doorways.has(spot) and spot != plot.wall(:right))
    }
    :knock_through(plot) => identical(now.rooms, was.shell.rooms) and every spot: Spot {
      now.doorways.has(spot) == (was.shell.doorways.has(spot) or spot == plot.wall(:right))
    }
    :refit(room) => identical(now.doorways, was.shell.doorways) and every plot: Plot {
      now.rooms.get(plot) == if plot == room.plot { room } else { was.shell.rooms.get(plot) }
    }
  }
}

// Whether the spot is in a wall that the plot shares with one of the rooms.
spec fn is_party_wall(shell: Shell, plot: Plot, spot: Spot) -> Bool {
  any other, _ in shell.rooms {
    (spot == plot.wall(:left) and spot == other.wall(:right))
      or (spot == plot.wall(:right) and spot == other.wall(:left))
  }
}

// The pipes went from `was` to `now` by these runs, one after another, and by nothing else. Each
// starts at a fixture's drain, and was the cheapest when its turn came.
pub spec fn is_plumbing(shell: Shell, was: Pipes, runs: [Run], now: Pipes) -> Bool {
  run = runs.last() else return identical(now, was)
  any earlier: Pipes {
    is_plumbing(shell, was, runs[..runs.size - 1], earlier) and connects(shell, earlier, run, now)
  }
}

spec fn connects(shell: Shell, was: Pipes, run: Run, now: Pipes) -> Bool {
  drain = run.spots.first() else return false
  is_a_drain(shell, drain) and is_cheapest(shell, was, drain, run) and adds_only(was, run, now)
}

spec fn is_a_drain(shell: Shell, spot: Spot) -> Bool {
  any fixture in shell.fixtures() { fixture.drain == spot }
}

// The whole of the run has been laid, and nothing else has changed.
spec fn adds_only(was: Pipes, run: Run, now: Pipes) -> Bool {
  is_laid(now, run.spots)
    and (every from, to in was { now.get(from) == to })
    and (every from, _ in now { was.has(from) or run.spots.has(from) })
}

// Makes the move and calls the plumber. Returns the runs that he laid, in order, or none if the
// move isn't allowed.
pub fn House.make(edit self, move: Move) -> List<Run>? {
  claim (result is not none) == (old self).allows(move)
  claim if result is none { identical(self, old self) }
  claim if result is not none { is_carpentry(old self, move, @shell) }

  // Existing pipes are left alone.
  claim every from, to in old @pipes { @pipes.get(from) == to }

  // The plumber lays the cheapest run for each fixture that he connects, and nothing else.
  claim if result is some(runs) { is_plumbing(@shell, old @pipes, runs, @pipes) }

  // A fixture is left out of order only if no pipe at all could take it to the trap.
  claim if result is not none {
    every fixture in @shell.fixtures() { @is_working(fixture) or is_cut_off(@shell, fixture.drain) }
  }

  // Knocking through gives him no work that he hadn't before, and has no fee.
  claim if move is :knock_through(_) and is_fully_plumbed(old self) {
    identical(@pipes, old @pipes) and @bill() == (old self).bill()
  }

  if not @allows(move) { return none }
  match move {
    :add(room) => @add_room(room)
    :brick_up(plot) => _ = @shell.doorways.swap_remove(plot.wall(:right))
    :knock_through(plot) => @open_wall(plot)
    :refit(room) => @refit_room(room)
  }

  @plumb_all(@waiting_fixtures())
}

// The carpenter cuts a doorway to each neighbor, unless there's a pipe in that wall.
fn House.add_room(edit self, room: Room) {
  proved require @shell.can_build_on(room.plot)
  claim identical(@pipes, old @pipes)
  claim is_carpentry(old self, :add(room), @shell)

  @shell.rooms[room.plot] = room
  for side in Side.all {
    wall = room.plot.wall(side)
    if @shell.has_room_beside(room.plot, side) and not @pipes.has(wall) {
      @shell.doorways.add(wall)
    }
  }
}

fn House.open_wall(edit self, plot: Plot) {
  proved require @allows(:knock_through(plot))
  claim identical(self, House { ..old self, shell: @shell })
  claim is_carpentry(old self, :knock_through(plot), @shell)
  claim if is_fully_plumbed(old self) { is_fully_plumbed(self) }

  @shell.doorways.add(plot.wall(:right))
  prove every start: Spot {
    if is_cut_off(old @shell, start) { is_cut_off(@shell, start) }
  } by {
    stays_cut_off(old @shell, @shell, start)
  }
}

fn House.refit_room(edit self, room: Room) {
  proved require @shell.rooms.has(room.plot)
  claim identical(@pipes, old @pipes)
  claim is_carpentry(old self, :refit(room), @shell)

  @shell.rooms[room.plot] = room
  @refits += 1
}

// The dearest run comes first, so that the others can fall into it on its way.
fn House.waiting_fixtures(self) -> List<Fixture> {
  claim every fixture in @shell.fixtures() { @is_working(fixture) or result.has(fixture) }
  claim every fixture in result { is_a_drain(@shell, fixture.drain) }
  claim if is_fully_plumbed(self) {
    every fixture in result { is_cut_off(@shell, fixture.drain) }
  }

  @out_of_order().sorted_by(fixture => -(cheapest_run(@shell, @pipes, fixture.drain)?.price else 0))
}

fn House.plumb_all(edit self, fixtures: [Fixture]) -> List<Run> {
  proved require every fixture in fixtures { is_a_drain(@shell, fixture.drain) }
  claim is_plumbing(@shell, old @pipes, result, @pipes)
  claim identical(@shell, old @shell)
  claim every from, to in old @pipes { @pipes.get(from) == to }
  claim every fixture in fixtures {
    is_drained(@pipes, fixture.drain) or is_cut_off(@shell, fixture.drain)
  }

  spec is_hopeless = every fixture in fixtures { is_cut_off(old @shell, fixture.drain) }
  claim if is_hopeless { identical(self, old self) }

  var runs = List<Run>()
  for i, fixture in fixtures {
    invariant is_plumbing(@shell, old @pipes, runs, @pipes)
    invariant every done in fixtures[..i] {
      is_drained(@pipes, done.drain) or is_cut_off(@shell, done.drain)
    }

    if @plumb(fixture.drain) is some(run) { runs.push(run) }
  }

  runs
}

// All new pipe comes from here.
fn House.plumb(edit self, drain: Spot) -> Run? {
  claim is_cheapest(old @shell, old @pipes, drain, result)
  claim is_drained(@pipes, drain) or is_cut_off(@shell, drain)
  claim if is_cut_off(old @shell, drain) { identical(self, old self) }
  claim identical(@shell, old @shell)
  claim every from, to in old @pipes { @pipes.get(from) == to }

  // He lays the whole of that run, and nothing else.
  claim if result is some(run) {
    is_laid(@pipes, run.spots)
      and every from, _ in @pipes { (old @pipes).has(from) or run.spots.has(from) }
  } else {
    identical(@pipes, old @pipes)
  }

  run = try cheapest_run(@shell, @pipes, drain)
  proof has_no_run(self, drain, run.spots)
  @lay(run.spots)
  run
}

spec fn is_laid(pipes: Pipes, spots: [Spot]) -> Bool {
  every i in 1..spots.size { pipes.get(spots[i - 1]) == spots[i] }
}

// The run is laid from the bottom up, so that no pipe is ever left with an open end.
fn House.lay(edit self, spots: [Spot]) {
  proved require spots.size > 0 and is_run(@shell, @pipes, spots[0], spots)
  claim identical(@shell, old @shell)
  claim every from, to in old @pipes { @pipes.get(from) == to }
  claim is_laid(@pipes, spots) and is_drained(@pipes, spots[0])
  claim every from, _ in @pipes { (old @pipes).has(from) or spots.has(from) }
  claim every from, _ in @pipes { (old @pipes).has(from) or from.level <= spots[0].level }

  if spots.size == 1 { return }
  @lay(spots[1..])

  @pipes[spots[0]] = spots[1]
}
