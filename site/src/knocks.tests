// Knocking through, played on the page.
import test_tabs { BrowserTab, css, open_tab, wait }
import ./rules/samples { show_home }
import ./steps {
  best_bills, build_bricked_townhouse, click_all, cross_dolls, drawn_pipes, figures, shown_plan,
}

with test_tabs

const invitation = "Pick a bricked wall with no pipe in it, and it gets a doorway for nothing."
const no_bricks = "There's nothing to knock through. No wall is bricked up. Pick a room to build."

const only_pipes =
  "There's nothing to knock through. A wall with a pipe in it has to stay. Pick a room to build."

fn banners(tab: BrowserTab) -> List<Text> { tab.texts(css(".banner p")) }

fn wall_of(plot: Str) -> Text { "Knock through the wall right of {plot}" }

// The plots whose right-hand walls are offered.
fn offered(tab: BrowserTab) -> List<Text> {
  plots = List.filled_by(20, i => "{i / 5 + 1}{Char("ABCDE"[i % 5])}")
  walls = plots.filter(plot => tab.is_visible(wall_of(plot)))
  expect tab.count(css(".offer")) == walls.size
  walls
}

test "knocking through answers Mabel's complaint, for nothing" {
  tab = open_tab("/?house=p1Bl-b1Cl-x1B-k1Dl-b2Cl")
  pipes = drawn_pipes(tab)
  expect cross_dolls(tab) == ["Mabel, parlor 1B"] and figures(tab)[0] == "16¢"
  tab.click("Knock through")
  expect offered(tab) == ["1B"] and banners(tab) == [invitation]
  tab.click(wall_of("1B"))
  expect tab.count(css(".doorway[transform='translate(448.0 0.0)']")) == 1
  expect tab.count(css(".bricked")) == 0 and offered(tab) == [] and drawn_pipes(tab) == pipes
  expect cross_dolls(tab) == [] and figures(tab)[0] == "16¢"
  expect shown_plan(tab).ends_with("-b2Cl-d1B") and banners(tab) == [no_bricks]
}

test "a wall with a pipe in it isn't offered, wet or dry, and the hint says why" {
  plan = each("p1Cl-k2Cl-b1Bl", "p1Cl-b1Bl-x1B-k2Cl") + each("", "-rp2Cl")
  tab = open_tab("/?house={plan}-b1Dl-x1C")
  tab.click("Knock through")
  expect tab.count(css(".bricked")) == 2 and offered(tab) == ["1C"]
  tab.click(wall_of("1C"))
  expect tab.count(css(".bricked")) == 1 and offered(tab) == [] and banners(tab) == [only_pipes]
}

test "the keyboard opens each of Ottilie's walls, and Undo puts the last bricks back" {
  tab = open_tab("/?house={show_home}-rb1Dl-rk2Cr-x1B-x1C")
  tab.press("k")
  expect offered(tab) == ["1B", "1C"] and figures(tab)[0] == "110¢"
  tab.focus(wall_of("1B"))
  tab.press("enter")
  expect cross_dolls(tab) == ["Ottilie, parlor 1C"] and figures(tab)[0] == "110¢"
  tab.focus(wall_of("1C"))
  tab.press("space")
  expect tab.count(css(".admiring")) == 5 and figures(tab)[0] == "110¢"
  tab.press("ctrl+z")
  tab.reload()
  expect tab.count(css(".doorway[transform='translate(448.0 0.0)']")) == 1
  expect tab.attribute(css(".bricked"), "transform") == "translate(672.0 0.0)"
  expect cross_dolls(tab) == ["Ottilie, parlor 1C"] and figures(tab)[0] == "110¢"
}

test "knocking through finishes a commission, and starts the housewarming" {
  tab = open_tab("/")
  tab.set_frame_rate(10)
  build_bricked_townhouse(tab)
  expect tab.texts(css(".broken span")) == ["A doorway between all neighbors"]
  expect best_bills(tab) == []
  tab.click("Knock through")
  expect banners(tab) == [invitation, "The rooms are all in, with 1 wish not met."]
  tab.click(wall_of("1D"))
  expect tab.count(css(".confetti")) > 0 and best_bills(tab) == ["Done for 78¢"]
  wait(5s)
  expect tab.count(css(".lost")) == 1
}

test "knocking through waits for a lost ring, and the doorway can be bricked up again" {
  tab = open_tab("/")
  brick_up: List<Text> = ["Brick up", "Brick up the doorway right of 2B"]
  click_all(tab, brick_up + ["Lose a ring", "Knock through"])
  for step in ["Skip to the trap", "Open the trap"] {
    expect offered(tab) == [] and not tab.is_visible(invitation)
    tab.click(step)
  }

  expect offered(tab) == ["2B"] and tab.is_visible(invitation)
  click_all(tab, [wall_of("2B")] + brick_up)
  expect figures(tab)[0] == "100¢" and shown_plan(tab).ends_with("-w2Cr-x2B-d2B-x2B")
}

test "a wall shows its doorway while it's pointed at or has the focus, and no other does" {
  tab = open_tab("/?house=p1Al-p1Bl-p1Cl-x1A-x1B")
  wait(3s)
  tab.click("Knock through")
  (first, second) = (css("[data-plot='1A'] .preview"), css("[data-plot='1B'] .preview"))
  expect not tab.is_visible(first) and not tab.is_visible(second)
  if each(true, false) {
    tab.hover(wall_of("1B"))
  } else {
    tab.focus(wall_of("1A"))
    tab.press("tab")
  }

  expect tab.is_visible(second) and not tab.is_visible(first)
  preview = tab.bounding_box(second)
  expect tab.count(css(".doorway")) == 0
  tab.click(wall_of("1B"))
  expect tab.bounding_box(css(".doorway")) == preview
}

test "two tabs knock through the same house, and each sees the other's work" {
  (first, second) = (open_tab("/?house=k1Al-p1Bl-p1Cl-x1A-x1B"), open_tab("/"))
  for tab in [first, second] { tab.click("Knock through") }
  first.click(wall_of("1B"))
  expect offered(second) == ["1A"]
  first.click("Lose a ring")
  expect offered(second) == []
  click_all(second, ["Open the trap", wall_of("1A")])
  expect offered(first) == [] and shown_plan(first).ends_with("-x1A-x1B-d1B-d1A")
}
