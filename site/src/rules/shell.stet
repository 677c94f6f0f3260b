// The woodwork: the rooms, the doorways between them, and the hollows that they leave for pipes.
import ./grid { Plot, Side, Spot, levels_per_storey, plot_at, steps_per_room, top_of_base }
import ./rooms { Fixture, Room }

pub data Shell { rooms: Map<Plot, Room> = Map(), doorways: Set<Spot> = Set() }

pub fn Shell.fixtures(self) -> List<Fixture> {
  claim every fixture in result { fixture.drain.level >= top_of_base }
  claim every fixture: Fixture {
    result.has(fixture) == any _, room in @rooms { room.fixtures().has(fixture) }
  }

  @rooms.values().flat_map(room => room.fixtures())
}

// A room needs an empty plot, on the ground or on top of another room.
pub fn Shell.can_build_on(self, plot: Plot) -> Bool {
  spec is_on_a_room = any other, _ in @rooms {
    other.column == plot.column and other.storey + 1 == plot.storey
  }

  claim result == (not @rooms.has(plot) and (plot.storey == 0 or is_on_a_room))

  if @rooms.has(plot) { return false }
  below = plot.below() else return true
  @rooms.has(below)
}

pub fn Shell.has_room_beside(self, plot: Plot, side: Side) -> Bool {
  plot.beside(side) is some(neighbor) and @rooms.has(neighbor)
}

// Whether the plot's right-hand wall is between two rooms, and has no doorway.
pub fn Shell.is_bricked(self, plot: Plot) -> Bool {
  @rooms.has(plot) and @has_room_beside(plot, :right) and not @doorways.has(plot.wall(:right))
}

// Whether the spot is inside the base, a floor or a wall. A doorway counts as part of its wall.
pub fn Shell.encloses(self, spot: Spot) -> Bool {
  if spot.is_in_base() { return true }
  column = spot.across / steps_per_room
  storey = (spot.level - top_of_base - 1) / levels_per_storey
  if spot.across % steps_per_room == 0 {
    @has_room_at(column - 1, storey) or @has_room_at(column, storey)
  } else {
    @has_room_at(column, storey) and not spot.is_at_wall_height()
  }
}

fn Shell.has_room_at(self, column: Int, storey: Int) -> Bool {
  plot_at(column, storey) is some(plot) and @rooms.has(plot)
}

pub fn Shell.can_hold_pipe(self, spot: Spot) -> Bool { @encloses(spot) and not @doorways.has(spot) }

// A length of pipe falls by one level. Outside the walls, it may also go one step sideways.
pub fn is_one_length(from: Spot, to: Spot) -> Bool {
  reach = if from.is_at_wall_height() or to.is_at_wall_height() { 0 } else { 1 }
  to.level == from.level - 1 and (to.across - from.across).abs() <= reach
}

pub fn Shell.can_lay(self, from: Spot, to: Spot) -> Bool {
  is_one_length(from, to) and @can_hold_pipe(from) and @can_hold_pipe(to)
}
