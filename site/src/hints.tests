import test_tabs { css, open_tab, wait }
import ./rules/jobs { Job }
import ./rules/samples { full_house }
import ./steps { build, load, offered_plots, open_empty_site, take_job }

with test_tabs

test "Refit's hint names the chosen kind, and gives way only to a lost ring" {
  tab = open_empty_site()
  tab.click("Refit")
  expect tab.texts(css(".banner p")) == ["There's no room to refit. Turn Refit off to build one."]

  // This cottage is full, and its bed is on the wrong side.
  load(tab, :cottage, "b1Cl-w2Cl-k1Br-p2Br")
  tab.click("Refit")
  tab.click("bedroom")
  expect tab.texts(css(".banner p")) == [
    "There's no bedroom left to put in, but you can pick one to mirror it.",
    "The rooms are all in, with 1 wish not met.",
  ]
  tab.click("Undo")
  tab.click("parlor")
  expect tab.texts(css(".banner p"))
    == ["Pick a room to refit it as a parlor, or pick a parlor to mirror it."]
  tab.click("Lose a ring")
  expect tab.texts(css(".banner p")) == ["Clara's ring is slipping down the plughole."]
}

test "with nothing to knock through, the hint says to pick a room just when one can be built" {
  (job, plan) = each<(Job, Text)>(
    (Job.own_house, ""),
    (Job.own_house, "p1Cl-k2Cl-b1Bl"),
    (Job.own_house, full_house),
    (Job.cottage, "p1Cl-k2Cl-b1Bl"),
    (Job.cottage, "p1Cl-k2Cl-b1Bl-w2Bl"),
    (Job.cottage, "w1Cl-p2Cl-k1Bl-b2Bl"),
  )
  tab = open_tab("/")
  load(tab, job, plan)
  can_build = not offered_plots(tab).is_empty()
  tab.click("Knock through")
  words = tab.texts(css(".banner p"))[0]
  expect words.contains("nothing to knock through") and words.contains("Pick a room") == can_build
}

test "a full commission's verdict has the row under the picture, and only a remedy's hint shows" {
  tab = open_tab("/")
  tab.set_frame_rate(10)
  take_job(tab, "Honeymoon Cottage")
  for (kind, plot) in [("bathroom", "1C"), ("parlor", "2C"), ("kitchen", "1B"), ("bedroom", "2B")] {
    build(tab, kind, plot)
  }

  wait(15s)
  (under_picture, in_tray) = (css(".stage .banner p"), css(".tray .banner p"))
  verdict = "The rooms are all in, with 1 wish not met."
  no_bricks = "There's nothing to knock through. No wall is bricked up."
  tab.click("Brick up")
  expect tab.count(css(".offer")) == 2 and tab.texts(css(".banner p")) == [verdict]
  tab.click("Knock through")
  expect tab.texts(under_picture) == [verdict] and tab.texts(in_tray) == [no_bricks]
  tab.click("Undo")
  expect tab.texts(under_picture) == ["{no_bricks} Pick a room to build."]
  expect tab.count(in_tray) == 0
}
