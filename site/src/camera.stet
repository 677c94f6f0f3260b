// The camera, which glides to whatever there is to see.
import ./game
import ./picture/chase { finger_of_doll_in }
import ./picture/frame { Frame, frame_in }
import ./picture/shot { Shot, close_up, wide_shot }

// How quickly the camera closes on its goal, per second.
const eagerness = 5.0

// For someone who has asked for less motion, it keeps the whole house in view and never glides.
var is_calm = Window.matches_media("(prefers-reduced-motion: reduce)")

const phone_screen = "(max-width: 36rem)"

// style.css has the same width.
const stacked_screen = "(max-width: 56rem)"

var is_on_phone = Window.matches_media(phone_screen)
pub var frame = frame_in_window()

fn frame_in_window() -> Frame {
  (width, height) = Window.size()
  frame_in(width, height, Window.matches_media(stacked_screen))
}

task watch_screen {
  loop {
    await Window.wait_for(["resize"])
    @is_on_phone = Window.matches_media(phone_screen)
    @frame = frame_in_window()
  }
}

// A commission's shape is known from the start, but any other house is followed as it grows.
live whole_house = if game.job.commission() is none {
  wide_shot(game.house.shell.rooms.keys() + game.free_plots)
} else {
  wide_shot(game.job.plots())
}

live subject = if game.reunion is some(room) {
  some(finger_of_doll_in(room))
} else {
  game.chase?.position
}

live goal = if not @is_calm and @subject is some(point) { close_up(point) } else { @whole_house }

// On a phone, or in a short window, the whole house is too small for the picture's usual lettering.
pub live is_house_small = @is_on_phone or @frame.quote_growth(@whole_house) is none
pub live is_far_off = @is_house_small and @goal == @whole_house

// Where it's only a little too small, the usual quotes grow to make up for it.
pub live quote_growth = @frame.quote_growth(@goal) else 1.0

pub var shot: Shot = @goal
pub live is_still = @shot == @goal

pub fn advance(seconds: F64) {
  @shot = if @is_calm { @goal } else { @shot.toward(@goal, 1.0 - (-eagerness * seconds).exp()) }
}
