// The checks that the tests of layout share. Every test of where things are on the screen, or of
// how large they are, is in this folder, by its subject:
//
// - house.tests: the size of the house, in windows of every shape
// - words.tests: the quotes and the dolls' speech
// - banners.tests: the hints, the verdicts and the commentary on a chase
// - labels.tests: dialogs, labels and badges
// - touch.tests: playing by finger on a small screen
import test_tabs { BoundingBox, BrowserTab, css }

pub fn is_within(inner: BoundingBox, outer: BoundingBox) -> Bool {
  inner.x >= outer.x
    and inner.y >= outer.y
    and inner.x + inner.width <= outer.x + outer.width
    and inner.y + inner.height <= outer.y + outer.height
}

// A line of 11-pixel type has a box about 12.5 pixels high.
pub const least_line_height = 12.5

// Quotes are legible in any window. Speech needn't be, since a full bubble shrinks with the house
// until the caption takes over.
pub table Words     | lines: Str                                 | frames: Str {
  quotes            | ".price-tag text"                          | ".price-tag rect"
  quotes_and_speech | ".price-tag text, .speech text, .speech q" | ".price-tag rect, .speech"
}

// Each line is large enough and inside its tag or bubble, which is in view and clear of other
// words.
pub fn expect_legible(tab: BrowserTab, words: Words = :quotes_and_speech) {
  frames = tab.bounding_boxes(css(words.frames))
  for line in tab.bounding_boxes(css(words.lines)) {
    expect line.height >= least_line_height and frames.any(frame => is_within(line, frame))
  }

  stage = tab.bounding_box(css(".stage"))
  others = tab.bounding_boxes(css(".price-tag rect, .speech, .speaking, .plot-name, .banner"))
  for frame in frames {
    expect is_within(frame, stage) and others.count(other => other.overlaps(frame)) == 1
  }

  // A caption has a row of its own on the stage, but a quote has to keep to the picture's.
  if tab.count(css(".price-tag")) == 0 { return }
  picture = tab.bounding_box(css(".picture"))
  expect tab.bounding_boxes(css(".price-tag rect")).all(tag => is_within(tag, picture))
}

// One banner is on the stage, and a second is in the tray.
pub fn expect_banners_cover_nothing(tab: BrowserTab, count: Int = 1) {
  banners = tab.bounding_boxes(css(".banner"))
  expect banners.size == count and not tab.overflows_horizontally(css("html"))
  expect is_within(tab.bounding_box(css(".stage .banner")), tab.bounding_box(css(".stage")))
  parts = tab.bounding_boxes(
    css(".room, .pipes, .trap, .plumber, .sewer, .price-tag, .tray button, .banner")
  )
  for banner in banners { expect parts.count(part => part.overlaps(banner)) == 1 }
}
