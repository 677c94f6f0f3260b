// The camera, which glides to whatever there is to see.
import ./game
import ./picture/chase { finger_of_doll_in }
import ./picture/shot { Shot, close_up, wide_shot }

// How quickly the camera closes on its goal, per second.
const eagerness = 5.0

// For someone who has asked for less motion, it keeps the whole house in view and never glides.
var is_calm = Window.matches_media("(prefers-reduced-motion: reduce)")

// A commission's shape is known from the start, but any other house is followed as it grows.
pub live whole_house = if game.job.commission() is none {
  wide_shot(game.house.shell.rooms.keys() + game.free_plots)
} else {
  wide_shot(game.job.plots())
}

live subject = if game.reunion is some(room) {
  some(finger_of_doll_in(room))
} else {
  game.chase?.position
}

pub live goal = if not @is_calm and @subject is some(point) {
  close_up(point)
} else {
  @whole_house
}

pub live is_close_up = @goal != @whole_house

pub var shot: Shot = @goal
pub live is_still = @shot == @goal

pub fn advance(seconds: F64) {
  @shot = if @is_calm { @goal } else { @shot.toward(@goal, 1.0 - (-eagerness * seconds).exp()) }
}
