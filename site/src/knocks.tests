// Knocking through, played on the page.
import test_tabs { BrowserTab, css, open_blank_tab, open_tab, wait }
import ./steps { best_bills, build, click_all, cross_dolls, drawn_pipes, figures, shown_plan }

with test_tabs

const invitation = "Pick a bricked wall with no pipe in it, and it gets a doorway for nothing."
const no_bricks = "There's nothing to knock through. No wall is bricked up."
const only_pipes = "There's nothing to knock through. A wall with a pipe in it has to stay."

fn banners(tab: BrowserTab) -> List<Text> { tab.texts(css(".banner p")) }

fn wall_of(plot: Str) -> Text { "Knock through the wall right of {plot}" }

// The plots whose right-hand walls are offered.
fn offered(tab: BrowserTab) -> List<Text> {
  plots = List.filled_by(20, i => "{i / 5 + 1}{Char("ABCDE"[i % 5])}")
  walls = plots.filter(plot => tab.is_visible(wall_of(plot)))
  expect tab.count(css(".offer")) == walls.size
  walls
}

test "knocking through answers Mabel's complaint, for nothing" {
  tab = open_tab("/?house=p1Bl-b1Cl-x1B-k1Dl-b2Cl")
  pipes = drawn_pipes(tab)
  expect cross_dolls(tab) == ["Mabel, parlor 1B"] and figures(tab)[0] == "16¢"
  tab.click("Knock through")
  expect offered(tab) == ["1B"] and banners(tab) == [invitation]
  tab.click(wall_of("1B"))
  expect tab.count(css(".doorway[transform='translate(448.0 0.0)']")) == 1
  expect tab.count(css(".bricked")) == 0 and offered(tab) == [] and drawn_pipes(tab) == pipes
  expect cross_dolls(tab) == [] and figures(tab)[0] == "16¢"
  expect shown_plan(tab).ends_with("-b2Cl-d1B") and banners(tab) == [no_bricks]
}

test "a wall with a pipe in it isn't offered, wet or dry, and the hint says why" {
  plan = each("p1Cl-k2Cl-b1Bl", "p1Cl-b1Bl-x1B-k2Cl") + each("", "-rp2Cl")
  tab = open_tab("/?house={plan}-b1Dl-x1C")
  tab.click("Knock through")
  expect tab.count(css(".bricked")) == 2 and offered(tab) == ["1C"]
  tab.click(wall_of("1C"))
  expect tab.count(css(".bricked")) == 1 and offered(tab) == [] and banners(tab) == [only_pipes]
}
