// The camera, which glides to whatever there is to see.
import ./game
import ./picture/shot { Shot, wide_shot }

// How quickly the camera closes on its goal, per second.
const eagerness = 5.0

live goal = wide_shot(game.house.shell.rooms.keys() + game.house.shell.free_plots())

pub var shot: Shot = @goal
pub live is_still = @shot == @goal

pub fn advance(seconds: F64) {
  @shot = @shot.toward(@goal, 1.0 - (-eagerness * seconds).exp())
}
