// The banners, which have to leave the house in sight and the buttons where they were.
import test_tabs { BoundingBox, BrowserTab, css, open_blank_tab, open_tab, wait }
import ../rules/jobs { Job }
import ../rules/samples { full_house, solution }
import ../steps { load }
import ./measures { expect_banners_cover_nothing, is_within }

with test_tabs

test "a tool's hint leaves a full house and its plumbing in full view" {
  set_time_limit(120s)
  tab = open_tab("/?house={full_house}")
  width = each(1280, 390)
  tab.resize(width, 800)
  tab.click(each("Brick up", "Refit", "Knock through"))
  wait(3s)
  expect_banners_cover_nothing(tab)
  stage = tab.bounding_box(css(".stage"))
  expect is_within(stage, BoundingBox { x: 0.0, y: 0.0, width: F64(width), height: 800.0 })
  expect tab.bounding_boxes(css(".room, .trap, .plumber, .sewer"))
    .all(part => is_within(part, stage))
}

// The last three are the smallest in which the page doesn't scroll, and one that's just too short.
const screens = [
  (1280, 800), (1920, 700), (900, 500), (800, 390), (390, 800), (320, 568), (897, 752), (1220, 624),
  (1220, 623),
]

type Banner = hint | unsatisfied | housewarming | done | chase

// The hotel is as tall and as wide as a house gets, and the townhouse fills a picture's height.
// Each is loaded with just its last bedroom left to build.
fn bring_up(tab: BrowserTab, banner: Banner, job: Job) {
  (plan, _) = solution(job).cut_last('-')
  (last_plot, bathroom) = if job == :hotel { ("2A", "2E") } else { ("3E", "2D") }

  // Neither client wants that bathroom to change places with the kitchen below it.
  spoiled = plan.replace("k1", "w1").replace("w{bathroom}", "k{bathroom}")
  load(tab, job, if banner == :unsatisfied { spoiled } else { plan })
  if banner == :hint { return tab.click("Brick up") }
  tab.click("Flip")
  tab.click("Build on {last_plot}")
  if banner == :done { tab.reload() }
  if banner == :chase { tab.click("Lose a ring") }
}

test "no banner covers the house or its plumbing, on any screen" {
  set_time_limit(120s)

  // With less motion, the whole house stays in view during a chase too.
  tab = open_blank_tab()
  tab.set_reduced_motion(true)
  tab.visit("/")
  banner = each(Banner.all)
  bring_up(tab, banner, each(Job.hotel, Job.townhouse))
  wait(500ms)
  expect tab.has_text(css(".banner"), match banner {
    :hint => "Pick a doorway"
    :unsatisfied => "not met"
    :housewarming => "housewarming"
    :done => "done for"
    :chase => "ring is"
  })

  for (width, height) in screens {
    tab.resize(width, height)
    expect_banners_cover_nothing(tab)
  }
}

test "Refit's and Knock through's hints cover nothing and move no button, verdict or none" {
  set_time_limit(120s)
  key = each("e", "k")
  tab = open_blank_tab()

  // Buttons are larger on a touch screen.
  if each(false, true) { tab.add_touch_screen() }
  tab.set_reduced_motion(true)
  tab.visit(each("/?house={full_house}", "/"))
  has_verdict = tab.count(css(".room")) < 20
  if has_verdict { bring_up(tab, :done, :hotel) }
  for (width, height) in screens {
    tab.resize(width, height)
    expect_hint_fits(tab, key, if has_verdict { 2 } else { 1 })
  }
}

test "the longest hint moves no button on a phone" {
  set_time_limit(120s)
  tab = open_tab("/?house=p1Cl-k2Cl-b1Bl")
  wait(3s)
  for width in [320, 390] {
    tab.resize(width, 800)
    expect_hint_fits(tab, "k", 1)
  }
}

// Brings up this key's hint, which mustn't move a button, and puts it away again.
fn expect_hint_fits(tab: BrowserTab, key: Str, banner_count: Int) {
  buttons = tab.bounding_boxes(css(".tray button"))
  tab.press(key)
  expect tab.bounding_boxes(css(".tray button")) == buttons
  expect_banners_cover_nothing(tab, count: banner_count)

  // Knock through is left by way of Refit, since a full commission has no room to pick.
  if key == "k" { tab.press("e") }
  tab.press("e")
}
