import test_tabs { BoundingBox, BrowserTab, css, open_blank_tab, open_tab, wait }
import ./rules/jobs { Job }
import ./rules/samples { full_house, show_home, solution }
import ./steps { build, drawn_pipes, dull_pipes, is_within, load, open_empty_site }

with test_tabs

const at_home = "translate(604.0 142.0)"

test "the plumber lays a run from the top down, and then goes home" {
  tab = open_empty_site()
  build(tab, "kitchen", "1A")
  expect drawn_pipes(tab) == []
  wait(1.5s)
  expect drawn_pipes(tab).has("56.0 8.0L56.0 17.0")
  expect not drawn_pipes(tab).has("504.0 89.0L560.0 98.0")
  expect tab.attribute(css(".plumber"), "transform") != at_home
  wait(3s)
  expect drawn_pipes(tab).size == 10 and drawn_pipes(tab).has("504.0 89.0L560.0 98.0")
  expect tab.attribute(css(".plumber"), "transform") == at_home
}

test "rooms that are added while he works wait their turn" {
  tab = open_empty_site()
  build(tab, "kitchen", "1A")
  wait(1s)
  build(tab, "kitchen", "1E")
  wait(8s)
  expect drawn_pipes(tab).size == 20
}

test "Undo while he works leaves no pipe behind" {
  tab = open_empty_site()
  build(tab, "kitchen", "1A")
  wait(1.5s)
  tab.click("Undo")
  wait(5s)
  expect drawn_pipes(tab) == [] and tab.attribute(css(".plumber"), "transform") == at_home
}

test "dry pipe is drawn dull as far as its joint, with a cap on each unused top" {
  tab = open_tab("/")
  pipes = drawn_pipes(tab)
  expect dull_pipes(tab) == [] and tab.count(css(".cap")) == 0

  // Clara's bathroom becomes a kitchen, whose sink keeps its place.
  tab.visit("/?house={show_home}-rk2Cr")
  expect (drawn_pipes(tab) + dull_pipes(tab)).sorted() == pipes

  // The bath's run goes down the left wall to Mabel's drain, and the toilet's one length to
  // Clara's.
  baths = [
    "504.0 -176.0", "504.0 -170.0", "448.0 -164.0", "392.0 -158.0", "336.0 -152.0", "280.0 -146.0",
    "224.0 -140.0", "224.0 -66.0", "224.0 8.0", "280.0 17.0",
  ]
  dry = List.filled_by(9, i => "{baths[i]}L{baths[i + 1]}") + ["560.0 -176.0L616.0 -170.0"]
  expect dull_pipes(tab) == dry.sorted()
  expect tab.count(css(".cap")) == 2
  for x in [504, 560] {
    expect tab.count(css(".cap[transform='translate({x}.0 -176.0)']")) == 1
  }
}

test "the camera draws back as the house grows" {
  tab = open_empty_site()
  wait(3s)
  expect tab.attribute(css(".picture"), "viewBox") == "-70.0 -254.0 1260.0 480.0"
  build(tab, "parlor", "1A 2A 3A 4A")
  wait(3s)
  expect tab.attribute(css(".picture"), "viewBox") == "-70.0 -806.0 1260.0 1032.0"
}

fn expect_banner_covers_nothing(tab: BrowserTab) {
  banner = tab.bounding_box(css(".banner"))
  expect is_within(banner, tab.bounding_box(css(".stage")))
  for part in tab.bounding_boxes(css(".room, .pipes, .trap, .plumber, .sewer")) {
    expect not banner.overlaps(part)
  }
}

test "a tool's hint leaves a full house and its plumbing in full view" {
  set_time_limit(120s)
  tab = open_tab("/?house={full_house}")
  width = each(1280, 390)
  tab.resize(width, 800)
  tab.click(each("Brick up", "Refit", "Knock through"))
  wait(3s)
  expect_banner_covers_nothing(tab)
  stage = tab.bounding_box(css(".stage"))
  expect is_within(stage, BoundingBox { x: 0.0, y: 0.0, width: F64(width), height: 800.0 })
  expect tab.bounding_boxes(css(".room, .trap, .plumber, .sewer"))
    .all(part => is_within(part, stage))
}

// The last three are the smallest in which the page doesn't scroll, and one that's just too short.
const screens = [
  (1280, 800), (1920, 700), (900, 500), (800, 390), (390, 800), (320, 568), (897, 752), (1220, 624),
  (1220, 623),
]

type Banner = hint | unsatisfied | housewarming | done | chase

// The hotel is as tall and as wide as a house gets, and the townhouse fills a picture's height.
// Each is loaded with just its last bedroom left to build.
fn bring_up(tab: BrowserTab, banner: Banner, job: Job) {
  (plan, _) = solution(job).cut_last('-')
  (last_plot, bathroom) = if job == :hotel { ("2A", "2E") } else { ("3E", "2D") }

  // Neither client wants that bathroom to change places with the kitchen below it.
  spoiled = plan.replace("k1", "w1").replace("w{bathroom}", "k{bathroom}")
  load(tab, job, if banner == :unsatisfied { spoiled } else { plan })
  if banner == :hint { return tab.click("Brick up") }
  tab.click("Flip")
  tab.click("Build on {last_plot}")
  if banner == :done { tab.reload() }
  if banner == :chase { tab.click("Lose a ring") }
}

test "no banner covers the house or its plumbing, on any screen" {
  set_time_limit(120s)

  // With less motion, the whole house stays in view during a chase too.
  tab = open_blank_tab()
  tab.set_reduced_motion(true)
  tab.visit("/")
  banner = each(Banner.all)
  bring_up(tab, banner, each(Job.hotel, Job.townhouse))
  wait(500ms)
  expect tab.has_text(css(".banner"), match banner {
    :hint => "Pick a doorway"
    :unsatisfied => "not met"
    :housewarming => "housewarming"
    :done => "done for"
    :chase => "ring is"
  })

  for (width, height) in screens {
    tab.resize(width, height)
    expect_banner_covers_nothing(tab)
  }
}

test "Refit's and Knock through's hints cover nothing and move no button, verdict or none" {
  set_time_limit(120s)
  key = each("e", "k")
  tab = open_blank_tab()

  // Buttons are larger on a touch screen.
  if each(false, true) { tab.add_touch_screen() }
  tab.set_reduced_motion(true)
  tab.visit(each("/?house={full_house}", "/"))
  has_verdict = tab.count(css(".room")) < 20
  if has_verdict { bring_up(tab, :done, :hotel) }
  for (width, height) in screens {
    tab.resize(width, height)
    expect_hint_covers_nothing(tab, key, if has_verdict { 2 } else { 1 })
  }
}

test "the longest hint moves no button on a phone" {
  set_time_limit(120s)
  tab = open_tab("/?house=p1Cl-k2Cl-b1Bl")
  wait(3s)
  for width in [320, 390] {
    tab.resize(width, 800)
    expect_hint_covers_nothing(tab, "k", 1)
  }
}

fn expect_hint_covers_nothing(tab: BrowserTab, key: Str, banner_count: Int) {
  buttons = tab.bounding_boxes(css(".tray button"))
  tab.press(key)
  expect tab.bounding_boxes(css(".tray button")) == buttons
  banners = tab.bounding_boxes(css(".banner"))
  expect banners.size == banner_count and not tab.overflows_horizontally(css("html"))
  parts = tab.bounding_boxes(css(".room, .pipes, .trap, .plumber, .sewer, .price-tag, .banner"))
  for banner in banners {
    expect (parts + buttons).count(part => part.overlaps(banner)) == 1
  }

  // Knock through is left by way of Refit, since a full commission has no room to pick.
  if key == "k" { tab.press("e") }
  tab.press("e")
}
