// The part of the picture that the camera shows.
import ../rules/grid { Plot, trap }
import ./layout { Point, corner_of, point_of, room_width, storey_height }

const side_margin = 70.0
const bottom_edge = 226.0
const roof_allowance = 70.0

pub data Shot { middle: Point, width: F64, height: F64 }

// Takes in these plots, their roofs and the trap.
pub fn wide_shot(plots: [Plot]) -> Shot {
  var left = point_of(trap).x, right = point_of(trap).x, top = 0.0
  for corner in plots.map(corner_of) {
    left = min(left, corner.x)
    right = max(right, corner.x + F64(room_width))
    top = min(top, corner.y - F64(storey_height) - roof_allowance)
  }

  Shot {
    middle: Point { x: (left + right) / 2.0, y: (top + bottom_edge) / 2.0 },
    width: right - left + 2.0 * side_margin,
    height: bottom_edge - top,
  }
}

pub fn close_up(middle: Point) -> Shot { Shot { middle, width: 380.0, height: 300.0 } }

// Goes this share of the way to the goal, or all of it once the rest is too small to see.
pub fn Shot.toward(self, goal: Shot, share: F64) -> Shot {
  Shot {
    middle: Point {
      x: eased(@middle.x, goal.middle.x, share),
      y: eased(@middle.y, goal.middle.y, share),
    },
    width: eased(@width, goal.width, share),
    height: eased(@height, goal.height, share),
  }
}

fn eased(from: F64, to: F64, share: F64) -> F64 {
  if (to - from).abs() < 0.2 { to } else { from + (to - from) * share }
}

pub fn Shot.view_box(self) -> Text {
  corner = @middle.plus(-@width / 2.0, -@height / 2.0)
  "{corner.coordinates()} {@width.to_fixed(1)} {@height.to_fixed(1)}"
}
