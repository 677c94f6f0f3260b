// Fits the page to the window: the room that the picture has, and the size of its words.
import ./camera
import ./picture/frame { Frame, Layout, frame_in }

// tray.css changes at the same width.
const phone_width = "(max-width: 36rem)"

// style.css, tray.css and notebook.css change at the same width, and picture/frame.stet has it too.
const stacked_width = "(max-width: 56rem)"

pub var frame = frame_in_window()

fn frame_in_window() -> Frame {
  (width, height) = Window.size()
  frame_in(width, height, layout_of_window())
}

fn layout_of_window() -> Layout {
  if Window.matches_media(phone_width) { return :phone }
  if Window.matches_media(stacked_width) { :stacked } else { :side_by_side }
}

task follow_resizing {
  loop {
    await Window.wait_for(["resize"])
    @frame = frame_in_window()
  }
}

// This stays true during a close-up, so that the page's rows don't move when the camera does.
pub live is_house_small = @frame.is_too_small_for(camera.whole_house)

// The usual quotes may grow a little, and a doll then speaks in a bubble. With the large ones, her
// words go in a caption.
pub type Lettering = usual(growth: F64) | large

// A close-up has the usual lettering, however small the window is.
pub live lettering: Lettering = if @is_house_small and not camera.is_close_up {
  :large
} else {
  :usual(@frame.quote_growth(camera.goal) else 1.0)
}
