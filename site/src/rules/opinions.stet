// What the doll in each room thinks of the plumbing.
import ./grid { Side, Spot, levels_per_storey }
import ./house { House }
import ./rooms { Appliance, Room }

pub type Complaint =
  | out_of_order(Appliance)
  | gurgling_behind_bed
  | gurgling_under_bed
  | no_doorway
  | too_many_downpipes

pub type Opinion = complains(Complaint) | content | admires

// The bed is one step in from the furnished wall, and the floor's hollow goes down from there to
// the ceiling of the room below.
spec fn is_under_upstairs_bed(bedroom: Room, spot: Spot) -> Bool {
  wall = bedroom.plot.wall(bedroom.side)
  bedroom.plot.storey > 0
    and 0 < wall.level - spot.level < levels_per_storey
    and spot.across == wall.across + if bedroom.side == :left { 1 } else { -1 }
}

pub spec fn has_pipe_by_bed(house: House, room: Room) -> Bool {
  room.kind == :bedroom and any spot, _ in house.pipes {
    spot == room.plot.wall(room.side) or is_under_upstairs_bed(room, spot)
  }
}

pub fn opinion_in(house: House, room: Room) -> Opinion {
  // A doll whose fixture doesn't drain always says so.
  claim if any fixture in room.fixtures() { not house.is_working(fixture) } {
    result is :complains(:out_of_order(_))
  }

  // Dolls complain of gurgling behind the bed exactly when there's a pipe in that wall.
  claim (result == :complains(:gurgling_behind_bed))
    == (room.kind == :bedroom and house.pipes.has(room.plot.wall(room.side)))

  // No doll sleeps through a pipe behind or under her bed, and none imagines one.
  claim (result is :complains(:gurgling_behind_bed | :gurgling_under_bed))
    == has_pipe_by_bed(house, room)

  // Nobody admires a house that keeps a doll awake, or has a fixture out of order.
  claim if result == :admires {
    every other in house.rooms() {
      not has_pipe_by_bed(house, other)
        and every fixture in other.fixtures() { house.is_working(fixture) }
    }
  }

  if complaint_in(house, room) is some(complaint) { return :complains(complaint) }
  if is_tidy(house) { :admires } else { :content }
}

fn complaint_in(house: House, room: Room) -> Complaint? {
  match room.kind {
    :bathroom | :kitchen => {
      stranded = try room.fixtures().first_where(fixture => not house.is_working(fixture))
      :out_of_order(stranded.appliance)
    }
    :bedroom => noise_in(house, room)
    :parlor if lacks_doorway(house, room) => :no_doorway
    :parlor => if downpipes(house) > 1 { :too_many_downpipes } else { none }
  }
}

// The ground floor is stone, so nothing can be heard through it.
fn noise_in(house: House, bedroom: Room) -> Complaint? {
  if house.pipes.has(bedroom.plot.wall(bedroom.side)) { return :gurgling_behind_bed }
  wall_below = try bedroom.plot.below()?.wall(:left)
  bed = bedroom.under_floor(1)
  is_over_pipe = house.pipes.any(
    (spot, _) => spot.across == bed.across and wall_below.level < spot.level <= bed.level
  )
  if is_over_pipe { :gurgling_under_bed } else { none }
}

pub fn sleepless_dolls(house: House) -> Int {
  claim (result > 0) == any room in house.rooms() { has_pipe_by_bed(house, room) }

  house.rooms().count(room => room.kind == :bedroom and noise_in(house, room) is not none)
}

pub fn lacks_doorway(house: House, room: Room) -> Bool {
  Side.all.any(
    side => house.shell.has_room_beside(room.plot, side)
      and not house.shell.doorways.has(room.plot.wall(side))
  )
}

// The most pipes that come down through the walls of any one storey.
pub fn downpipes(house: House) -> Int {
  in_walls = house.pipes.keys().filter(spot => spot.is_at_wall_height())
  in_walls.map(spot => in_walls.count(other => other.level == spot.level)).max() else 0
}

// A tidy house has drains enough to share, needs one downpipe at most, and bothers nobody.
pub fn is_tidy(house: House) -> Bool {
  house.rooms().count(room => room.sink() is not none) >= 2
    and downpipes(house) <= 1
    and house.rooms().all(room => complaint_in(house, room) is none)
}
