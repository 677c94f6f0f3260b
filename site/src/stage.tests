import test_tabs { css, open_tab, wait }
import ./rules/samples { show_home }
import ./steps { build, drawn_pipes, dull_pipes, open_empty_site }

with test_tabs

const at_home = "translate(604.0 142.0)"

test "the plumber lays a run from the top down, and then goes home" {
  tab = open_empty_site()
  build(tab, "kitchen", "1A")
  expect drawn_pipes(tab) == []
  wait(1.5s)
  expect drawn_pipes(tab).has("56.0 8.0L56.0 17.0")
  expect not drawn_pipes(tab).has("504.0 89.0L560.0 98.0")
  expect tab.attribute(css(".plumber"), "transform") != at_home
  wait(3s)
  expect drawn_pipes(tab).size == 10 and drawn_pipes(tab).has("504.0 89.0L560.0 98.0")
  expect tab.attribute(css(".plumber"), "transform") == at_home
}

test "rooms that are added while he works wait their turn" {
  tab = open_empty_site()
  build(tab, "kitchen", "1A")
  wait(1s)
  build(tab, "kitchen", "1E")
  wait(8s)
  expect drawn_pipes(tab).size == 20
}

test "Undo while he works leaves no pipe behind" {
  tab = open_empty_site()
  build(tab, "kitchen", "1A")
  wait(1.5s)
  tab.click("Undo")
  wait(5s)
  expect drawn_pipes(tab) == [] and tab.attribute(css(".plumber"), "transform") == at_home
}

test "dry pipe is drawn dull as far as its joint, with a cap on each unused top" {
  tab = open_tab("/")
  pipes = drawn_pipes(tab)
  expect dull_pipes(tab) == [] and tab.count(css(".cap")) == 0

  // Clara's bathroom becomes a kitchen, whose sink keeps its place.
  tab.visit("/?house={show_home}-rk2Cr")
  expect (drawn_pipes(tab) + dull_pipes(tab)).sorted() == pipes

  // The bath's run goes down the left wall to Mabel's drain, and the toilet's one length to
  // Clara's.
  baths = [
    "504.0 -176.0", "504.0 -170.0", "448.0 -164.0", "392.0 -158.0", "336.0 -152.0", "280.0 -146.0",
    "224.0 -140.0", "224.0 -66.0", "224.0 8.0", "280.0 17.0",
  ]
  dry = List.filled_by(9, i => "{baths[i]}L{baths[i + 1]}") + ["560.0 -176.0L616.0 -170.0"]
  expect dull_pipes(tab) == dry.sorted()
  expect tab.count(css(".cap")) == 2
  for x in [504, 560] {
    expect tab.count(css(".cap[transform='translate({x}.0 -176.0)']")) == 1
  }
}

test "the camera draws back as the house grows" {
  tab = open_empty_site()
  wait(3s)
  expect tab.attribute(css(".picture"), "viewBox") == "-70.0 -254.0 1260.0 480.0"
  build(tab, "parlor", "1A 2A 3A 4A")
  wait(3s)
  expect tab.attribute(css(".picture"), "viewBox") == "-70.0 -806.0 1260.0 1032.0"
}
