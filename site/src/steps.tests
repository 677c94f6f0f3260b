// Things that a player does, for the page tests to share.
import json
import test_tabs { BrowserTab, css, open_blank_tab, open_tab, wait }
import ./rules/jobs { Job }
import ./saved { Saved }

// With less motion, the camera is never on its way somewhere when the picture is measured.
pub fn open_touch_screen(width: Int, height: Int) -> BrowserTab {
  tab = open_blank_tab()
  tab.add_touch_screen()
  tab.set_reduced_motion(true)
  tab.set_frame_rate(10)
  tab.resize(width, height)
  tab.visit("/")
  tab
}

// Writes the whole save, with this job open at this plan. A tab that's on the page hears it as
// another tab's save. The format is spelled out, since it's what players' browsers already hold.
pub fn load(
  tab: BrowserTab,
  job: Job,
  plan: Str,
  others: [(Job, Text)] = [],
  bills: [(Job, Int)] = [],
) {
  plans =
    [field(job.name, quoted(plan))] + others.map(other => field(other.0.name, quoted(other.1)))
  save = object([
    field("job", quoted(job.name)),
    field("plans", object(plans)),
    field("best_bills", object(bills.map(bill => field(bill.0.name, "{bill.1}")))),
  ])
  tab.store(:local, "dollhouse", save)
}

fn quoted(text: Str) -> Text { `"` + text + `"` }
fn field(name: Str, value: Str) -> Text { "{quoted(name)}:{value}" }
fn object(fields: [Text]) -> Text { `{` + fields.join(",") + `}` }

pub fn open_empty_site() -> BrowserTab {
  tab = open_tab("/")
  load(tab, :own_house, "")
  tab
}

pub fn build(tab: BrowserTab, kind: Str, plots: Str) {
  tab.click(kind)
  for plot in plots.words() { tab.click("Build on {plot}") }
}

pub fn click_all(tab: BrowserTab, buttons: [Str]) {
  for button in buttons { tab.click(button) }
}

pub fn take_job(tab: BrowserTab, title: Str) {
  tab.click("Jobs")
  tab.click(title)
}

pub fn open_cottage() -> BrowserTab {
  tab = open_tab("/")
  tab.set_frame_rate(10)
  take_job(tab, "Honeymoon Cottage")
  tab
}

// The bathroom comes before the kitchen, so its pipe takes the middle wall, away from the bed.
pub fn finish_cottage(tab: BrowserTab) {
  build(tab, "parlor", "1C")
  build(tab, "bathroom", "2C")
  tab.click("Flip")
  build(tab, "kitchen", "1B")
  build(tab, "bedroom", "2B")
}

// Only the bricks right of 1D then stand between The Narrow Townhouse and its housewarming.
pub fn build_bricked_townhouse(tab: BrowserTab) {
  take_job(tab, "The Narrow Townhouse")
  build(tab, "kitchen", "1D")
  build(tab, "parlor", "1E")
  tab.click("Flip")
  build(tab, "bathroom", "2D 3D")
  click_all(tab, ["Brick up", "Brick up the doorway right of 1D"])
  build(tab, "bedroom", "2E 3E")
  wait(15s)
}

// The bill, how many fixtures drain, and the downpipes.
pub fn figures(tab: BrowserTab) -> List<Text> { tab.texts(css(".figures dd")) }

pub fn offered_plots(tab: BrowserTab) -> List<Text> { tab.texts(css(".offer .plot-name")) }

pub fn quote_on(tab: BrowserTab, plot: Str) -> List<Text> {
  tab.texts(css("[data-plot='{plot}'] .price-tag"))
}

pub fn cross_dolls(tab: BrowserTab) -> List<Text> { tab.texts(css(".cross small")) }

pub fn best_bills(tab: BrowserTab) -> List<Text> {
  tab.click("Jobs")
  badges = tab.texts(css(".badge"))
  tab.click("Close")
  badges
}

pub fn saved_in(tab: BrowserTab) -> Saved {
  json.decode<Saved>(tab.stored(:local, "dollhouse") else "")
}

// The lengths that are drawn bright.
pub fn drawn_pipes(tab: BrowserTab) -> List<Text> {
  lengths_in(tab.attribute(css(".pipes .copper"), "d"))
}

pub fn dull_pipes(tab: BrowserTab) -> List<Text> {
  lengths_in(tab.attribute(css(".pipes .tarnished"), "d"))
}

// Each length of pipe in an SVG path, such as "56.0 8.0L112.0 17.0".
pub fn lengths_in(path: Text?) -> List<Text> {
  var lengths = List<Text>()
  for length in (path else "").split('M') {
    if not length.is_empty() { lengths.push(length) }
  }

  lengths.sorted()
}

// The moves of the house that's open, as Share gives them.
pub fn shown_plan(tab: BrowserTab) -> Text {
  tab.click("Share")
  (tab.copied() else "").cut('=').1 else ""
}
