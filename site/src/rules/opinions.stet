// What the doll in each room thinks of the plumbing. She takes no notice of dry pipe.
import ./grid { Side, Spot, levels_per_storey }
import ./house { House, is_wet }
import ./plumber { Pipes }
import ./rooms { Appliance, Room }

pub type Complaint =
  | out_of_order(Appliance)
  | gurgling_behind_bed
  | gurgling_under_bed
  | no_doorway
  | too_many_downpipes

pub type Opinion = complains(Complaint) | content | admires

// The bed is one step in from the furnished wall, and the floor's hollow goes down from there to
// the ceiling of the room below.
spec fn is_under_upstairs_bed(bedroom: Room, spot: Spot) -> Bool {
  wall = bedroom.plot.wall(bedroom.side)
  bedroom.plot.storey > 0
    and 0 < wall.level - spot.level < levels_per_storey
    and spot.across == wall.across + if bedroom.side == :left { 1 } else { -1 }
}

pub spec fn has_wet_pipe_by_bed(house: House, room: Room) -> Bool {
  room.kind == :bedroom and any spot, _ in house.pipes {
    is_wet(house, spot) and (spot == room.plot.wall(room.side) or is_under_upstairs_bed(room, spot))
  }
}

spec fn is_downpipe(house: House, spot: Spot) -> Bool {
  spot.is_at_wall_height() and is_wet(house, spot)
}

spec fn has_second_downpipe(house: House) -> Bool {
  any one: Spot {
    is_downpipe(house, one) and any other: Spot {
      is_downpipe(house, other) and other != one and other.level == one.level
    }
  }
}

// The caller finds the wet pipes, once for all the dolls.
pub fn opinion_in(house: House, wet: Pipes, room: Room) -> Opinion {
  proved require every spot: Spot { wet.has(spot) == is_wet(house, spot) }

  // A doll whose fixture doesn't drain always says so.
  claim if any fixture in room.fixtures() { not house.is_working(fixture) } {
    result is :complains(:out_of_order(_))
  }

  // Dolls complain of gurgling behind the bed exactly when there's a wet pipe in that wall.
  claim (result == :complains(:gurgling_behind_bed))
    == (room.kind == :bedroom and is_wet(house, room.plot.wall(room.side)))

  // No doll sleeps through a wet pipe behind or under her bed, and none imagines one.
  claim (result is :complains(:gurgling_behind_bed | :gurgling_under_bed))
    == has_wet_pipe_by_bed(house, room)

  // No doll counts a dry pipe as a second downpipe.
  claim if result == :complains(:too_many_downpipes) { has_second_downpipe(house) }

  // Nobody admires a house that keeps a doll awake, or has a fixture out of order.
  claim if result == :admires {
    every other in house.rooms() {
      not has_wet_pipe_by_bed(house, other)
        and every fixture in other.fixtures() { house.is_working(fixture) }
    }
  }

  if complaint_in(house, wet, room) is some(complaint) { return :complains(complaint) }
  if is_tidy(house, wet) { :admires } else { :content }
}

fn complaint_in(house: House, wet: Pipes, room: Room) -> Complaint? {
  match room.kind {
    :bathroom | :kitchen => {
      stranded = try room.fixtures().first_where(fixture => not house.is_working(fixture))
      :out_of_order(stranded.appliance)
    }
    :bedroom => noise_in(wet, room)
    :parlor if lacks_doorway(house, room) => :no_doorway
    :parlor => if most_in_walls(wet) > 1 { :too_many_downpipes } else { none }
  }
}

// The ground floor is stone, so nothing can be heard through it.
fn noise_in(wet: Pipes, bedroom: Room) -> Complaint? {
  if wet.has(bedroom.plot.wall(bedroom.side)) { return :gurgling_behind_bed }
  wall_below = try bedroom.plot.below()?.wall(:left)
  bed = bedroom.under_floor(1)
  is_over_pipe =
    wet.any((spot, _) => spot.across == bed.across and wall_below.level < spot.level <= bed.level)
  if is_over_pipe { :gurgling_under_bed } else { none }
}

pub fn sleepless_dolls(house: House) -> Int {
  claim (result > 0) == any room in house.rooms() { has_wet_pipe_by_bed(house, room) }

  wet = house.wet_pipes()
  house.rooms().count(room => room.kind == :bedroom and noise_in(wet, room) is not none)
}

pub fn lacks_doorway(house: House, room: Room) -> Bool {
  Side.all.any(
    side => house.shell.has_room_beside(room.plot, side)
      and not house.shell.doorways.has(room.plot.wall(side))
  )
}

// The most wet pipes that come down through the walls of any one storey.
pub fn downpipes(house: House) -> Int {
  // Dry pipe is never counted, and wet pipe always is.
  claim (result > 0) == any spot: Spot { is_downpipe(house, spot) }
  claim (result > 1) == has_second_downpipe(house)

  most_in_walls(house.wet_pipes())
}

fn most_in_walls(pipes: Pipes) -> Int {
  claim (result > 0) == any spot, _ in pipes { spot.is_at_wall_height() }
  claim (result > 1) == any one, _ in pipes {
    one.is_at_wall_height() and any other, _ in pipes { other != one and other.level == one.level }
  }

  in_walls = pipes.keys().filter(spot => spot.is_at_wall_height())
  in_walls.map(spot => count_level_with(in_walls, spot)).max() else 0
}

fn count_level_with(spots: [Spot], one: Spot) -> Int {
  proved require spots.has(one) and spots.all_distinct(spot => spot)
  claim result > 0
  claim (result > 1) == any other in spots { other != one and other.level == one.level }

  spots.count(other => other.level == one.level)
}

// A tidy house has drains enough to share, needs one downpipe at most, and bothers nobody.
fn is_tidy(house: House, wet: Pipes) -> Bool {
  house.rooms().count(room => room.sink() is not none) >= 2
    and most_in_walls(wet) <= 1
    and house.rooms().all(room => complaint_in(house, wet, room) is none)
}
