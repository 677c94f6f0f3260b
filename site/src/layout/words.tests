// The quotes and the dolls' speech, which have to be legible and clear of each other.
import test_tabs { BrowserTab, css, open_blank_tab, open_tab, wait }
import ../rules/drafts { draft }
import ../rules/jobs { Job }
import ../rules/samples { full_house, stranded_kitchen, unplumbed_house }
import ../steps { load, open_touch_screen }
import ./measures { expect_legible, is_within, least_line_height }

with test_tabs

// This has a mouse and full motion, unlike a touch screen, so it waits for the camera.
fn open_phone(address: Str) -> BrowserTab {
  tab = open_blank_tab()
  tab.resize(390, 800)
  tab.set_frame_rate(4)
  tab.visit(address)
  wait(3s)
  tab
}

test "a newcomer can read the five prices, and each doll in her turn" {
  set_time_limit(120s)
  tab = open_phone("/")
  for remark in tab.texts(css(".remarks q")) {
    expect tab.texts(css(".price-tag")) == ["15¢", "12¢", "11¢", "36¢", "32¢"]
    expect_legible(tab)
    expect tab.texts(css(".speech text, .speech q")).join(" ") == remark
    wait(5s)
  }
}

test "the doorways' quotes in a full house are clear of each other" {
  set_time_limit(120s)
  tab = open_phone("/?house={full_house}")
  tab.click("Brick up")
  expect_legible(tab)
  for width in [390, 1280] {
    tab.resize(width, 800)
    tags = tab.bounding_boxes(css(".price-tag"))
    expect tags.size == 6 and tags.all(tag => tags.count(other => other.overlaps(tag)) == 1)
  }
}

fn expect_legible_with_each_tool(tab: BrowserTab) {
  for key in ["1", "f", "2", "f", "3", "b", "k", "e", "1", "2"] {
    tab.press(key)
    expect_legible(tab)
  }
}

test "every quote is legible, in houses of all shapes" {
  set_time_limit(240s)
  drafts = List.filled_by(6, seed => draft(u64(seed), 0).plan)
  plan = each(
    drafts + [
      // The longest quotes: a warning over a mend, warnings side by side, and nine drains mended.
      stranded_kitchen,
      "p1Al-p1Bl-p1Cl-p1Dl-p1El-p2Al-p2Bl-p2Cl-p2Dl-p2El-p3Al-p3Bl-p3Cl-p3Dl-p3El",
      "p1Al-p1Bl-p1Cl-p1Dl-p1El-w2Cl-w3Cl-w4Cl",
    ]
  )
  expect_legible_with_each_tool(open_phone("/?house={plan}"))
}

test "all twenty rooms' quotes for a refit are legible, with or without warnings" {
  set_time_limit(120s)
  tab = open_phone("/?house={each(full_house, unplumbed_house)}")
  tab.click("Refit")
  for key in ["1", "f", "2"] {
    tab.press(key)
    expect tab.count(css(".price-tag:not(.stranding)")) == 20
    expect_legible(tab)
  }
}

test "a quote is clear of the room that a client wants on its plot" {
  set_time_limit(120s)
  (job, plan) = each<(Job, Text)>(
    (Job.cottage, "p1Cl"),
    (Job.bakery, "p1Al-p1Bl-p1Cl-b1Dl-b1El"),
    (Job.lodgings, "b1Al-b1Bl-b1Cl-b2Al-b2Bl-p2Cl"),
    (Job.hotel, "b1Al-b1Bl-b1Cl-b1Dl-b1El-p2Bl-p2Cl-p2Dl-b3Cl"),
  )
  tab = open_phone("/")
  load(tab, job, plan)
  wait(3s)
  expect_legible_with_each_tool(tab)
}

test "a lost ring's cry and the thanks are legible, with or without a close-up" {
  set_time_limit(120s)
  tab = open_blank_tab()
  tab.resize(390, 800)
  tab.set_reduced_motion(each(true, false))
  tab.visit("/")
  tab.click("Lose a ring")
  wait(1.5s)
  expect tab.has_text(css(".speech"), "My wedding ring!")
  expect_legible(tab)
  tab.click("Skip to the trap")
  tab.click("Open the trap")
  wait(2s)
  expect tab.has_text(css(".speech"), "My ring!")
  speech = tab.bounding_box(css(".speech"))
  expect speech.height >= least_line_height and is_within(speech, tab.bounding_box(css(".stage")))
}

test "no doll's bubble, large or small, touches a quote, whoever's turn it is" {
  set_time_limit(240s)
  (plan, key) = each(
    (full_house, "b"),
    (unplumbed_house, "e"),
    (stranded_kitchen, "1"),
    ("p1Al-p1Br-p1Cl-p1Dr-p1El-w2Cl-w3Cl-w4Cl", "b"),
  )
  tab = open_touch_screen(390, 800)
  load(tab, :own_house, plan)
  tab.press(key)
  for _ in 0..tab.count(css(".room")) {
    for (width, height) in [(390, 800), (915, 412), (1280, 800)] {
      tab.resize(width, height)
      expect_legible(tab, words: :quotes)
    }

    wait(5s)
  }
}

test "on a desktop, no doll's bubble covers a quote, whoever's turn it is" {
  set_time_limit(120s)
  (plan, tool) =
    each((full_house, "Brick up"), (unplumbed_house, "Refit"), (stranded_kitchen, "bathroom"))
  tab = open_tab("/?house={plan}")
  tab.set_frame_rate(4)
  tab.click(tool)
  wait(3s)
  tags = tab.bounding_boxes(css(".price-tag"))
  expect tags.size >= 6
  for _ in 0..tab.count(css(".room")) {
    bubble = tab.bounding_box(css(".speech"))
    expect not tags.any(tag => tag.overlaps(bubble))
    wait(5s)
  }
}
