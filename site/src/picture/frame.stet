// The room that the picture has in a window, and how large its words have to be drawn there. This
// isn't measured, since the answer would then move the rows that it was measured from.
import ./shot { Shot }

// This is the picture's height on an upright phone, 390 pixels wide.
const least_height = 328

// What else takes room at most, in pixels, with a touch screen's larger buttons. The picture gets
// its height whatever really does, so if these are too small, the page scrolls.
const scrollbar = 20
const caption = 44
const tray_and_banners = 252
const wrapped_tray_and_banners = 380

// The tray's tools take a row of their own in a window that's narrower than this.
const unwrapped_width = 1220

// A quote's type is 17 units high. If it grew more than this, it would touch the next room's.
const quote_type = 17.0
const most_growth = 1.3

// In pixels. It's about what a large quote comes to on an upright phone.
const legible_type = 11.7

// The picture is at least this large. If the page scrolls, it's exactly this high. Otherwise it
// fills the window with the tray, and any caption comes out of its height.
pub data Frame { width: Int, height: Int, scrolls: Bool }

// In a stacked layout, the notebook is below the picture and not beside it.
pub fn frame_in(width: Size, height: Size, is_stacked: Bool) -> Frame {
  claim if width >= 390 {
    result.height - (if result.scrolls { 0 } else { caption }) >= 328
  }

  claim if height >= 360 { result.height <= height }

  if is_stacked {
    fitted = min((width * 84 + 99) / 100, max(height * 68 / 100, least_height))
    return Frame { width: width - scrollbar, height: fitted, scrolls: true }
  }

  spare = height - if width < unwrapped_width { wrapped_tray_and_banners } else { tray_and_banners }
  scrolls = spare - caption < least_height

  // The notebook takes 21rem of a window that's over 56rem wide, whatever a rem is.
  Frame {
    width: width * 35 / 56 - scrollbar,
    height: if scrolls { least_height } else { spare },
    scrolls,
  }
}

// How many times their usual size the quotes have to be drawn. It's none if there's no room for
// that.
pub fn Frame.quote_growth(self, shot: Shot) -> F64? {
  scale = min(F64(@width) / shot.width, F64(@height) / shot.height)
  if quote_type * most_growth * scale < legible_type { return none }
  max(legible_type / (quote_type * scale), 1.0)
}
