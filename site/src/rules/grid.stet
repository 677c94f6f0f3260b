// The plots where rooms can stand, and the finer grid of spots that pipes can pass through.
//
// Spots are counted across from the left, and in levels up from the trap. The base of the house
// takes levels 0 to 10. Each storey then has one level for its walls, and seven for the hollow
// floor above it. A pipe falls one level for each step that it takes sideways, so it can go only
// six steps inside a floor before it has to find a wall.

pub const columns = 5
pub const storeys = 4
pub const steps_per_room = 4
pub const levels_per_storey = 8
pub const top_of_base = 10

pub type Column = Int where 0 <= it < columns
pub type Storey = Int where 0 <= it < storeys
pub type Across = Int where 0 <= it <= columns * steps_per_room
pub type Level = Int where 0 <= it <= top_of_base + storeys * levels_per_storey

pub type Side = left | right

pub fn Side.opposite(self) -> Side {
  if self == :left { :right } else { :left }
}

pub data Spot { across: Across, level: Level }

// Every drain ends at the trap, which empties into the sewer.
pub const trap = Spot { across: 10, level: 0 }

pub fn Spot.is_in_base(self) -> Bool { @level <= top_of_base }

// At this height there are only rooms and the walls between them.
pub fn Spot.is_at_wall_height(self) -> Bool {
  not @is_in_base() and (@level - top_of_base) % levels_per_storey == 1
}

pub data Plot { column: Column, storey: Storey }

pub fn plot_at(column: Int, storey: Int) -> Plot? {
  Plot { column: try Column.of(column), storey: try Storey.of(storey) }
}

// The plots from left to right, and from the ground up.
pub fn all_plots() -> List<Plot> {
  List.filled_by(columns * storeys, i => Plot { column: i % columns, storey: i / columns })
}

// Plots are named like apartments, from 1A at the bottom left to 4E at the top right.
pub fn Plot.name(self) -> Text { "{@storey + 1}{Char("ABCDE"[@column])}" }

pub fn Plot.beside(self, side: Side) -> Plot? {
  plot_at(if side == :left { @column - 1 } else { @column + 1 }, @storey)
}

pub fn Plot.above(self) -> Plot? { plot_at(@column, @storey + 1) }
pub fn Plot.below(self) -> Plot? { plot_at(@column, @storey - 1) }

// The spot inside one of the plot's side walls. It can hold a pipe or a doorway.
pub fn Plot.wall(self, side: Side) -> Spot {
  claim result.is_at_wall_height() and result.across % steps_per_room == 0

  Spot {
    across: (if side == :left { @column } else { @column + 1 }) * steps_per_room,
    level: top_of_base + @storey * levels_per_storey + 1,
  }
}

// A place between a room's walls, in steps from the left one.
pub type Offset = Int where 0 < it < steps_per_room

// The spot just under the plot's floorboards.
pub fn Plot.under_floor(self, offset: Offset) -> Spot {
  Spot {
    across: @column * steps_per_room + offset,
    level: top_of_base + @storey * levels_per_storey,
  }
}
