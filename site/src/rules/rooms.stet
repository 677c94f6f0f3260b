// The kinds of room, and the fixtures that come with each.
import ./grid { Offset, Plot, Side, Spot, steps_per_room }

pub type Kind = bathroom | kitchen | parlor | bedroom
pub type Appliance = sink | toilet | bath

// `side` is the wall that the room's sink, bed or sofa stands against.
pub data Room { plot: Plot, kind: Kind, side: Side = :left }

pub data Fixture { appliance: Appliance, drain: Spot }

pub fn Room.fixtures(self) -> List<Fixture> {
  match @kind {
    :bathroom => [@fixture(:sink, 1), @fixture(:toilet, 2), @fixture(:bath, 3)]
    :kitchen => [@fixture(:sink, 1)]
    :parlor | :bedroom => []
  }
}

pub fn Room.sink(self) -> Fixture? {
  claim (result is not none) == (@kind is :bathroom | :kitchen)

  // Its drain is just under the floorboards, one step in from the furnished wall.
  claim if result is some(sink) {
    wall = @plot.wall(@side)
    sink.appliance == :sink
      and @fixtures().has(sink)
      and sink.drain.level == wall.level - 1
      and sink.drain.across == wall.across + if @side == :left { 1 } else { -1 }
  }

  @fixtures().first_where(fixture => fixture.appliance == :sink)
}

// The spot under the floorboards that's this many steps from the room's furnished wall.
pub fn Room.under_floor(self, steps: Offset) -> Spot {
  @plot.under_floor(if @side == :left { steps } else { steps_per_room - steps })
}

fn Room.fixture(self, appliance: Appliance, steps: Offset) -> Fixture {
  Fixture { appliance, drain: @under_floor(steps) }
}

test "flipping a room mirrors its fixtures" {
  room = Room { plot: Plot { column: 1, storey: 2 }, kind: :bathroom }
  flipped = Room { ..room, side: :right }
  expect room.fixtures().map(fixture => Int(fixture.drain.across)) == [5, 6, 7]
  expect flipped.fixtures().map(fixture => Int(fixture.drain.across)) == [7, 6, 5]
  expect flipped.sink()?.drain == Spot { across: 7, level: 26 }
}
