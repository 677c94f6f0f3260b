// Second taps on the question that Try again and Start over ask.
import test_tabs { BrowserTab, css, wait }
import ./steps { build, figures, load, open_touch_screen, take_job }

with test_tabs

// Taps a point of the window, which has to be on the target.
fn tap_at(tab: BrowserTab, target: Str, x: F64, y: F64) {
  box = tab.bounding_box(target)
  tab.finger_down(target, x - box.x, y - box.y)
  tab.finger_up()
}

fn click_at(tab: BrowserTab, target: Str, x: F64, y: F64) {
  box = tab.bounding_box(target)
  tab.point_at(target, x - box.x, y - box.y)
  tab.pointer_down()
  tab.pointer_up()
}

// Scrolls the button level with where the answer will open, and returns a point that they share.
fn line_up(tab: BrowserTab, button: Str, answer: Str) -> (F64, F64) {
  tab.click(button)
  goal = tab.bounding_box(answer)
  tab.press("escape")
  tab.scroll_by(button, 0.0, tab.bounding_box(button).y - goal.y)
  wait(2s)
  box = tab.bounding_box(button)
  expect box.overlaps(goal)
  right = min(box.x + box.width, goal.x + goal.width)
  ((max(box.x, goal.x) + right) / 2.0, goal.y + goal.height / 2.0)
}

test "a slow double tap on Try again leaves the house standing, and the question open" {
  set_time_limit(120s)
  tab = open_touch_screen(390, 664)
  take_job(tab, "Honeymoon Cottage")
  for (kind, plot) in [("bathroom", "1C"), ("parlor", "2C"), ("kitchen", "1B"), ("bedroom", "2B")] {
    build(tab, kind, plot)
  }

  wait(15s)
  expect figures(tab)[0] == "31¢"
  (x, y) = line_up(tab, "Try again", "Take it down")
  tap_at(tab, "Try again", x, y)
  wait(500ms)
  tap_at(tab, "Take it down", x, y)
  expect tab.count(css("dialog")) == 1 and tab.count(css(".room")) == 4
  wait(2s)
  tab.tap("Take it down")
  expect tab.count(css("dialog")) == 0 and tab.count(css(".room")) == 0
}

fn open_spoiled_cottage(width: Int) -> BrowserTab {
  tab = open_touch_screen(width, 664)
  load(tab, :cottage, "w1Cl-p2Cl-k1Bl-b2Bl")
  tab
}

test "where the button was, a tap or a click is no answer for just the first second" {
  set_time_limit(120s)
  (button, answer, width) = each<(Text, Text, Int)>(
    ("Try again", "Take it down", 390),
    ("Start over", "Take it down", 390),
    ("Start over", "Cancel", 320),
  )
  is_by_finger = each(true, false)
  tab = open_spoiled_cottage(width)
  (x, y) = line_up(tab, button, answer)
  if each(true, false) { tab.press_in(button, "enter") } else { tab.tap(button) }

  // These come to 0.95 seconds, and then 1.05.
  for pause in [50ms, 550ms, 350ms, 100ms] {
    expect tab.count(css("dialog")) == 1 and tab.count(css(".room")) == 4
    expect tab.is_focused("Cancel")
    wait(pause)
    if is_by_finger { tap_at(tab, answer, x, y) } else { click_at(tab, answer, x, y) }
  }

  expect tab.count(css("dialog")) == 0
  expect tab.count(css(".room")) == if answer == "Cancel" { 4 } else { 0 }
}

type OtherAnswer = tap_beside | click_beside | cancel | escape | keyboard

test "any other answer counts at once, even after a tap that didn't" {
  set_time_limit(120s)
  tab = open_spoiled_cottage(390)
  (x, y) = line_up(tab, "Try again", "Take it down")
  beside = tab.bounding_box("Try again").x - 4.0
  tab.tap("Try again")
  if each(false, true) {
    wait(600ms)
    tap_at(tab, "Take it down", x, y)
  }

  answer = each(OtherAnswer.all)
  match answer {
    :tap_beside => tap_at(tab, "Take it down", beside, y)
    :click_beside => click_at(tab, "Take it down", beside, y)
    :cancel => tab.tap("Cancel")
    :escape => tab.press("escape")
    :keyboard => tab.press_in("Take it down", "enter")
  }

  is_no = answer is :cancel | :escape
  expect tab.count(css("dialog")) == 0 and tab.count(css(".room")) == if is_no { 4 } else { 0 }

  // The button is itself again as soon as the question has gone.
  if is_no {
    tap_at(tab, "Try again", x, y)
    expect tab.count(css("dialog")) == 1
  }
}
