// The picture's words, as they measure on a phone.
import test_tabs { BrowserTab, css, open_blank_tab, wait }
import ./steps { full_house, is_within }

with test_tabs

// A line of 11-pixel type has a box about 12.5 pixels high.
const least_line_height = 12.5

fn open_phone(address: Str) -> BrowserTab {
  tab = open_blank_tab()
  tab.resize(390, 800)
  tab.set_frame_rate(4)
  tab.visit(address)
  wait(3s)
  tab
}

fn expect_legible(tab: BrowserTab) {
  lines = tab.bounding_boxes(css(".price-tag text, .speech text, .speech q"))
  expect lines.all(line => line.height >= least_line_height)

  // Each line is inside its tag or its bubble, and those are in view and clear of all other words.
  frames = tab.bounding_boxes(css(".price-tag rect, .speech"))
  expect lines.all(line => frames.any(frame => is_within(line, frame)))
  stage = tab.bounding_box(css(".stage"))
  words = tab.bounding_boxes(css(".price-tag rect, .speech, .plot-name, .banner"))
  for frame in frames {
    expect is_within(frame, stage) and words.count(other => other.overlaps(frame)) == 1
  }
}

test "a newcomer can read the five prices, and each doll in her turn" {
  tab = open_phone("/")
  for remark in tab.texts(css(".remarks q")) {
    expect tab.texts(css(".price-tag")) == ["15¢", "36¢", "32¢", "11¢", "12¢"]
    expect_legible(tab)
    expect tab.texts(css(".speech text, .speech q")).join(" ") == remark
    wait(5s)
  }
}

test "the doorways' quotes in a full house are clear of each other" {
  tab = open_phone("/?house={full_house}")
  tab.click("Brick up")
  expect_legible(tab)
  for width in [390, 1280] {
    tab.resize(width, 800)
    tags = tab.bounding_boxes(css(".price-tag"))
    expect tags.size == 6 and tags.all(tag => tags.count(other => other.overlaps(tag)) == 1)
  }
}
