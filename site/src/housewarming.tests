import test_tabs { becomes_true, css, open_tab, wait }
import ./steps { finish_cottage, open_cottage }

with test_tabs

test "a ring is lost at the housewarming, and then the next job is offered" {
  tab = open_cottage()
  finish_cottage(tab)
  wait(30s)
  expect tab.is_disabled("Jobs")
  tab.click("Open the trap")
  expect tab.is_visible("Honeymoon Cottage: done for 43¢.")
  tab.click("Next job")
  tab.reload()
  expect tab.texts(css(".brief h2")) == ["The Narrow Townhouse"]
  tab.click("Jobs")
  expect tab.texts(css(".badge")) == ["Done for 43¢"]
  tab.click("Your own dollhouse")
  expect tab.count(css(".room")) == 5 and tab.count(css(".stock")) == 0
}

test "Undo calls off the housewarming" {
  tab = open_cottage()
  finish_cottage(tab)
  tab.click("Undo")
  wait(30s)
  expect tab.count(css(".banner")) == 0
}

test "picking another job calls off the housewarming, and keeps the bill" {
  tab = open_cottage()
  finish_cottage(tab)
  tab.click("Jobs")
  wait(30s)
  tab.click("The Narrow Townhouse")
  expect tab.texts(css(".brief h2")) == ["The Narrow Townhouse"]
  expect tab.count(css(".toast")) == 0
  wait(10s)
  expect tab.count(css(".lost")) == 0
  tab.click("Jobs")
  expect tab.texts(css(".badge")) == ["Done for 43¢"]
}

test "the housewarming waits for Help to close, and then the view follows Clara's ring" {
  tab = open_cottage()
  finish_cottage(tab)
  tab.click("Help")
  wait(30s)
  expect tab.count(css(".lost")) == 0
  tab.click("Close")
  wait(3.4s)
  expect tab.count(css(".lost")) == 0
  wait(200ms)
  expect tab.texts(css(".banner p")) == ["Clara's ring is slipping down the plughole."]
  wait(3s)
  expect (tab.attribute(css(".picture"), "viewBox") else "").ends_with(" 380.0 300.0")
}

test "however a dialog comes and goes, the whole housewarming is seen after it" {
  set_time_limit(120s)
  tab = open_cottage()
  finish_cottage(tab)

  // It opens while the plumber works, or this far into the pause.
  if each(none, some(0s), some(3.3s)) is some(delay) {
    expect becomes_true(20s, () => tab.count(css(".confetti")) > 0)
    wait(delay)
  }

  (button, way_out) = each(
    ("Help", "Close"),
    ("Help", "escape"),
    ("Jobs", "Close"),
    ("Jobs", "Honeymoon Cottage"),
    ("Start over", "Cancel"),
    ("Start over", "escape"),
  )
  tab.click(button)
  wait(20s)
  expect tab.count(css(".lost")) == 0 and tab.count(css(".confetti")) == 0
  if way_out == "escape" { tab.press(way_out) } else { tab.click(way_out) }
  wait(3.4s)
  expect tab.count(css(".lost")) == 0 and tab.count(css(".confetti")) > 0
  wait(200ms)
  expect tab.count(css(".lost")) == 1
}

test "a yes to Start over calls off the housewarming, and keeps the bill" {
  tab = open_cottage()
  finish_cottage(tab)
  tab.click("Start over")
  wait(30s)
  tab.click("Take it down")
  wait(10s)
  expect tab.count(css(".room")) == 0 and tab.count(css(".banner, .toast")) == 0
  tab.click("Jobs")
  expect tab.texts(css(".badge")) == ["Done for 43¢"]
}

test "a housewarming doesn't wait for another tab's dialog, and a chase waits for none" {
  (tab, other) = (open_cottage(), open_tab("/"))
  other.click("Help")
  finish_cottage(tab)
  expect becomes_true(20s, () => tab.is_visible("Skip to the trap"))
  tab.click("Help")
  wait(20s)
  tab.click("Close")
  expect tab.is_visible("Clara's ring is safe in the trap.")
}
