// Second taps on the question that Try again and Start over ask.
import test_tabs { BoundingBox, BrowserTab, css, wait }
import ./steps { build, click_all, figures, open_touch_screen }

with test_tabs

// Taps a point of the window, which has to be on the target.
fn tap_at(tab: BrowserTab, target: Str, x: F64, y: F64) {
  box = tab.bounding_box(target)
  tab.finger_down(target, x - box.x, y - box.y)
  tab.finger_up()
}

// Scrolls the button level with where the answer will open, and returns the part that they share.
fn line_up(tab: BrowserTab, button: Str, answer: Str) -> BoundingBox {
  tab.click(button)
  goal = tab.bounding_box(answer)
  tab.press("escape")
  tab.scroll_by(button, 0.0, tab.bounding_box(button).y - goal.y)
  wait(2s)
  box = tab.bounding_box(button)
  expect box.overlaps(goal)
  (x, y) = (max(box.x, goal.x), max(box.y, goal.y))
  right = min(box.x + box.width, goal.x + goal.width)
  bottom = min(box.y + box.height, goal.y + goal.height)
  BoundingBox { x, y, width: right - x, height: bottom - y }
}

test "a slow double tap on Try again leaves the house standing, and the question open" {
  set_time_limit(120s)
  tab = open_touch_screen(390, 664)
  click_all(tab, ["Jobs", "Honeymoon Cottage"])
  for (kind, plot) in [("bathroom", "1C"), ("parlor", "2C"), ("kitchen", "1B"), ("bedroom", "2B")] {
    build(tab, kind, plot)
  }

  wait(15s)
  expect figures(tab)[0] == "31¢"
  shared = line_up(tab, "Try again", "Take it down")
  (x, y) = (shared.x + shared.width / 2.0, shared.y + shared.height / 2.0)
  tap_at(tab, "Try again", x, y)
  wait(500ms)
  tap_at(tab, "Take it down", x, y)
  expect tab.count(css("dialog")) == 1 and tab.count(css(".room")) == 4
  wait(2s)
  tab.tap("Take it down")
  expect tab.count(css("dialog")) == 0 and tab.count(css(".room")) == 0
}
