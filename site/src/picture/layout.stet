// Where things are in the picture. The origin is the left end of the ground floor, and y grows
// downward.
import ../rules/grid { Level, Plot, Spot, columns, levels_per_storey, steps_per_room, top_of_base }
import ../rules/rooms { Room }

const step_width = 56
const fall_in_floor = 6
const fall_in_base = 9

// The gap between the face of a floor and the nearest pipe inside it.
const clearance = 8

pub const room_width = step_width * steps_per_room
pub const room_height = 132
pub const floor_thickness = 2 * clearance + (levels_per_storey - 2) * fall_in_floor
pub const storey_height = room_height + floor_thickness
pub const site_width = columns * room_width

pub data Point { x: F64, y: F64 }

pub fn Point.plus(self, x: F64, y: F64) -> Point { Point { x: @x + x, y: @y + y } }

// Goes toward the target as far as `distance` allows, and takes what it used from that. Returns
// true on arriving.
pub fn Point.travel(edit self, target: Point, edit distance: F64) -> Bool {
  (across, down) = (target.x - @x, target.y - @y)
  gap = (across * across + down * down).sqrt()
  has_arrived = gap <= distance
  self = if has_arrived { target } else { @plus(across * distance / gap, down * distance / gap) }
  distance = max(distance - gap, 0.0)
  has_arrived
}

// The transform that puts a drawing's origin here.
pub fn Point.translation(self) -> Text { "translate({@coordinates()})" }

pub fn Point.coordinates(self) -> Text { "{@x.to_fixed(1)} {@y.to_fixed(1)}" }

pub data Area { top_left: Point, width: Int, height: Int }

pub fn Area.overlaps(self, other: Area) -> Bool {
  -F64(other.width) < other.top_left.x - @top_left.x < F64(@width)
    and -F64(other.height) < other.top_left.y - @top_left.y < F64(@height)
}

fn y_of(level: Level) -> Int {
  if level <= top_of_base { return clearance + (top_of_base - level) * fall_in_base }
  floorboards = -((level - top_of_base - 1) / levels_per_storey * storey_height)
  match (level - top_of_base - 1) % levels_per_storey {
    0 => floorboards - room_height / 2
    row => floorboards - room_height - clearance - (row - 1) * fall_in_floor
  }
}

// A pipe that runs downhill is also drawn downhill.
pub proof fn lower_is_drawn_lower(high: Level, low: Level) {
  claim if low < high { y_of(low) > y_of(high) }
}

pub fn point_of(spot: Spot) -> Point {
  Point { x: F64(spot.across * step_width), y: F64(y_of(spot.level)) }
}

// Where the plot's floor meets the middle of its left wall.
pub fn corner_of(plot: Plot) -> Point {
  Point { x: F64(plot.column * room_width), y: F64(-plot.storey * storey_height) }
}

pub fn upper_half_of(plot: Plot) -> Area {
  top_left = corner_of(plot).plus(0.0, F64(-room_height))
  Area { top_left, width: room_width, height: room_height / 2 }
}

// A room is drawn from its bottom left corner, furnished on the left. This puts it in its place.
pub fn placement_of(room: Room) -> Text {
  corner = corner_of(room.plot)
  match room.side {
    :left => corner.translation()
    :right => "{corner.plus(F64(room_width), 0.0).translation()} scale(-1 1)"
  }
}
