// A house, and the wedding rings of the dolls who live in it. A doll is known by her room's plot.
import ./grid { Plot, Spot, trap }
import ./house { House, Move, is_carpentry, is_fully_plumbed, is_plumbing, is_wet, stays_wet }
import ./plumber { Run, is_cut_off, is_drained }
import ./rooms { Fixture }

pub type Place = on_finger | in_pipe(Spot) | in_trap

pub data LostRing { owner: Plot, spot: Spot }

// The dolls are careful for as long as a ring is missing, so at most one is ever lost.
pub type Household { pub readonly house: House, pub readonly lost: LostRing? = none }
  // A lost ring is always inside the plumbing.
  claim if @lost is some(ring) { is_drained(@house.pipes, ring.spot) }
  // It's never in a dry pipe.
  claim if @lost is some(ring) { ring.spot == trap or is_wet(@house, ring.spot) }
  // No fixture is left waiting for a pipe that it could have.
  claim is_fully_plumbed(@house)
  // Only a move changes the house. Dropping, rolling or recovering a ring leaves it as it was.
  claim every method except [make] { identical(@house, old @house) }
  // No method, even one that's added later, lets a ring jump.
  claim every method {
    every owner: Plot {
      (was, now) = ((old self).place_of_ring(owner), @place_of_ring(owner))
      now == was or match was {
        :on_finger => now is :in_pipe(spot) and @plughole(owner) == spot
        :in_pipe(spot) => now != :on_finger and @house.pipes.get(spot) == @lost?.spot
        :in_trap => now == :on_finger
      }
    }
  }

pub fn Household.new() -> Household { Household { house: House() } }

// Nothing else says where a ring is, so it can't be in two places, or in none.
pub fn Household.place_of_ring(self, owner: Plot) -> Place {
  claim if result is :in_pipe(spot) { @house.pipes.has(spot) }

  ring = @lost else return :on_finger
  if ring.owner != owner { return :on_finger }
  if ring.spot == trap { :in_trap } else { :in_pipe(ring.spot) }
}

// A refit waits for a lost ring, since it could leave that in a dry pipe, or take its sink away.
pub fn Household.make(edit self, move: Move) -> List<Run>? {
  spec has_to_wait = move is :refit(_) and old @lost is not none
  claim (result is not none) == ((old @house).allows(move) and not has_to_wait)

  // The carpentry is done, and the cheapest runs go in, for every fixture that can drain.
  claim if result is some(runs) {
    is_carpentry(old @house, move, @house.shell)
      and is_plumbing(@house.shell, old @house.pipes, runs, @house.pipes)
      and every fixture in @house.shell.fixtures() {
        @house.pipes.has(fixture.drain) or is_cut_off(@house.shell, fixture.drain)
      }
  } else {
    identical(self, old self)
  }

  // Existing pipes are left alone.
  claim every from, to in old @house.pipes { @house.pipes.get(from) == to }

  // Knocking through never changes the bill, or any pipe.
  claim if move is :knock_through(_) {
    @house.bill() == (old @house).bill() and identical(@house.pipes, old @house.pipes)
  }

  // Building never moves a ring.
  claim every owner: Plot { @place_of_ring(owner) == (old self).place_of_ring(owner) }

  if move is :refit(_) and @lost is not none { return none }
  runs = @house.make(move)
  if @lost is some(ring) {
    proof stays_wet(old @house, @house, ring.spot)
  }

  runs
}

// The drain of the working sink on this plot.
pub fn Household.plughole(self, plot: Plot) -> Spot? {
  // A ring goes down its own doll's sink, and never a bath, a toilet or a neighbor's drain.
  claim if result is some(drain) {
    @house.shell.rooms.get(plot) is some(room)
      and room.plot == plot
      and room.fixtures().has(Fixture { appliance: :sink, drain })
      and @house.pipes.has(drain)
  }

  // Every working sink can take one.
  claim if @house.shell.rooms.get(plot) is some(room) {
    every fixture in room.fixtures() {
      if fixture.appliance == :sink and @house.pipes.has(fixture.drain) { result == fixture.drain }
    }
  }

  sink = try @house.shell.rooms.get(plot)?.sink()
  if @house.is_working(sink) { sink.drain } else { none }
}

// Returns false if the doll has no working sink, or a ring is already lost.
pub fn Household.drop_ring(edit self, owner: Plot) -> Bool {
  claim result == (old @lost is none and (old self).plughole(owner) is not none)
  claim if result {
    @plughole(owner) is some(drain) and @place_of_ring(owner) == :in_pipe(drain)
  } else {
    identical(self, old self)
  }

  claim every other: Plot {
    other == owner or @place_of_ring(other) == (old self).place_of_ring(other)
  }

  if @lost is not none { return false }
  spot = @plughole(owner) else return false
  @lost = LostRing { owner, spot }
  true
}

// The spot that the lost ring will reach next, unless it has come to rest.
pub fn Household.next_spot(self) -> Spot? { @house.pipes.get(try @lost?.spot) }

pub fn Household.roll_ring(edit self) {
  // A ring in a pipe goes to that pipe's lower end, and every other ring stays where it is.
  claim every owner: Plot {
    match (old self).place_of_ring(owner) {
      :in_pipe(spot) => @house.pipes.get(spot) is some(next)
        and next.level < spot.level
        and @place_of_ring(owner) == if next == trap { :in_trap } else { :in_pipe(next) }
      else => @place_of_ring(owner) == (old self).place_of_ring(owner)
    }
  }

  next = @next_spot() else return
  if edit @lost is some(ring) { ring.spot = next }
}

// Gives back the ring that's in the trap, and returns its owner.
pub fn Household.open_trap(edit self) -> Plot? {
  // A ring can be recovered from the trap, and from nowhere else.
  claim every owner: Plot {
    if (old self).place_of_ring(owner) == :in_trap {
      @place_of_ring(owner) == :on_finger and result == owner
    } else {
      @place_of_ring(owner) == (old self).place_of_ring(owner) and result != owner
    }
  }

  ring = try copy @lost
  if ring.spot != trap { return none }
  @lost = none
  ring.owner
}
