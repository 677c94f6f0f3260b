// The room that the picture has in a window, and how large its words have to be drawn there. This
// isn't measured, since the answer would then move the rows that it was measured from.
import ./shot { Shot }

// Where the notebook is below the picture, these percentages set the picture's height. The largest
// house's shot is 82% as high as it's wide, so a picture that's much higher would only add sky. The
// rest of the window's height is for the caption, a banner and the top of the tray.
const percent_of_width = 84
const percent_of_height = 68

// That makes the picture this high on an upright phone, 390 pixels wide.
const least_height = 328

// In rems, as in style.css: the notebook's width, and the widest window in which it's stacked.
// screen.stet has the second too.
const notebook_width = 21
const stacked_width = 56

// What else takes room at most, in pixels, as tray.css lays it out with a touch screen's larger
// buttons. The picture gets its height whatever really does, so if these are too small, the page
// scrolls.
const scrollbar = 20
const caption = 44  // This is --caption-height in style.css, at 16 pixels to the rem.
const tray_and_banners = 252
const wrapped_tray_and_banners = 380

// The tray's tools take a row of their own in a window that's narrower than this.
const unwrapped_width = 1220

// This is the size of a price tag's type in tags.css.
const quote_type = 17.0

// If a quote grew more than this, it would touch the next room's.
const most_growth = 1.3

// In pixels. It's about what a large quote comes to on an upright phone.
const legible_type = 11.7

// The notebook is below the picture on a phone and in a stacked layout.
pub type Layout = phone | stacked | side_by_side

// The picture is at least this large. If the page scrolls, it's exactly this high. Otherwise it
// fills the window with the tray, and any caption comes out of its height.
pub data Frame { layout: Layout, width: Int, height: Int, scrolls: Bool }

pub fn frame_in(width: Size, height: Size, layout: Layout) -> Frame {
  claim if width >= 390 {
    result.height - (if result.scrolls { 0 } else { caption }) >= 328
  }

  claim if height >= 360 { result.height <= height }

  if layout != :side_by_side {
    by_width = (width * percent_of_width).ceil_div(100)
    by_height = max(height * percent_of_height / 100, least_height)
    return Frame {
      layout,
      width: width - scrollbar,
      height: min(by_width, by_height),
      scrolls: true,
    }
  }

  spare = height - if width < unwrapped_width { wrapped_tray_and_banners } else { tray_and_banners }
  scrolls = spare - caption < least_height

  // Whatever a rem is, the notebook never takes a larger share of the width than this allows for.
  Frame {
    layout,
    width: width * (stacked_width - notebook_width) / stacked_width - scrollbar,
    height: if scrolls { least_height } else { spare },
    scrolls,
  }
}

// How many times their usual size the quotes have to be drawn. It's none if there's no room for
// that.
pub fn Frame.quote_growth(self, shot: Shot) -> F64? {
  scale = min(F64(@width) / shot.width, F64(@height) / shot.height)
  if quote_type * most_growth * scale < legible_type { return none }
  max(legible_type / (quote_type * scale), 1.0)
}

// Whether the usual lettering can't be made legible in this shot. A phone never tries.
pub fn Frame.is_too_small_for(self, shot: Shot) -> Bool {
  @layout == :phone or @quote_growth(shot) is none
}
