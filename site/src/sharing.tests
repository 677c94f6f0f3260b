import test_tabs { BrowserTab, css, open_tab, wait }
import ./rules/drafts { Draft, draft }
import ./rules/samples { show_home }
import ./steps { build, drawn_pipes, saved_in, shown_plan, take_job }

with test_tabs

test "a link shows a friend the same house, and leaves their own alone" {
  mine = open_tab("/")
  build(mine, "bathroom", "3B")
  wait(8s)
  mine.click("Share")
  query = (mine.copied() else "").cut('?').1 else ""

  theirs = open_tab("/?{query}", browser: "friend")
  expect drawn_pipes(theirs) == drawn_pipes(mine)
  build(theirs, "parlor", "1A")
  theirs.reload()
  expect theirs.count(css(".room")) == 7
  theirs.click("Jobs")
  expect theirs.count(css(".job")) == 8
  theirs.click("Your own dollhouse")
  expect theirs.count(css(".room")) == 5
}

test "a link that was cut short says so" {
  tab = open_tab("/?house=k1Bl-p1")
  expect tab.has_text(css(".toast"), "couldn't be read") and tab.count(css(".room")) == 5
  tab.click("Jobs")
  expect tab.count(css(".job")) == 7
}

test "a ring that's lost at home stays lost during a visit" {
  tab = open_tab("/")
  tab.click("Drop Mabel's ring")
  tab.visit("/?house=k1Al")
  tab.click("Drop Agnes's ring")
  tab.click("Skip to the trap")
  tab.click("Open the trap")
  take_job(tab, "Your own dollhouse")
  expect tab.is_visible("Mabel's ring is safe in the trap.")
}

test "a link can't replace a friend's house that has a ring in its pipes" {
  tab = open_tab("/?house=k1Al")
  tab.click("Drop Agnes's ring")
  (link, rooms) = each(("/?house=k1Al", 1), ("/?house=p1Al-p1Bl", 2))
  tab.visit(link)
  expect tab.is_visible("Agnes's ring is safe in the trap.") and tab.count(css(".room")) == 1
  expect tab.has_text(css(".toast"), "open the link again")
  tab.click("Open the trap")
  tab.visit(link)
  if rooms == 2 { tab.click("Replace it") }
  expect tab.count(css(".room")) == rooms and not tab.is_visible("Open the trap")
}

test "opening a link again doesn't silently throw away what the visitor added" {
  tab = open_tab("/?house=k1Al")
  build(tab, "parlor", "1B 1C")
  tab.visit("/?house=k1Al")
  tab.reload()
  expect tab.count(css(".room")) == 3
}

test "a link asks first exactly when the last friend's house would lose something" {
  tab = open_tab("/?house=k1Al-p1Bl-x1A")
  (plan, would_lose) = each(
    ("k1Al-p1Bl-x1A", false),
    ("k1Al-p1Bl-x1A-b2Al", false),
    ("k1Al-p1Bl-x1A-rb1Al", false),
    ("k1Al-p1Bl-x1A-d1A", false),
    ("k1Al-p1Bl", true),
    ("k1Ar-p1Bl-x1A-b2Al", true),
  )
  tab.visit("/?house={plan}")
  expect tab.is_visible("Replace it") == would_lose
  answer = if would_lose { each("Replace it", "Cancel") } else { "" }
  if would_lose { tab.click(answer) }
  kept = if answer == "Cancel" { "k1Al-p1Bl-x1A" } else { plan }
  expect saved_in(tab).plans.get("visit") == kept
}

const refusal = "The house in that link couldn't be read."

test "a link that's empty, or has a move that can't be made, is refused" {
  tab = open_tab("/?house=k1Bl-p1Cl")
  take_job(tab, "Your own dollhouse")

  // The last of these has a pipe in the wall.
  knocks: List<Text> = ["k1Bl-d1B", "k1Bl-p1Cl-d1B", "k1Bl-d3D", "p1Cl-k2Cl-b1Bl-d1B"]
  for plan in knocks + ["k1Bl-w3Bl-p1Cl", "k1Bl-x1B", "", "k1Bl-rk1Bl", "k1Bl-rp1Cl"] {
    tab.visit("/?house={plan}")
    expect tab.count(css(".toast"), showing: refusal) == 1 and tab.count(css("dialog")) == 0
    expect tab.texts(css(".brief h2")) == ["Your own dollhouse"] and tab.count(css(".room")) == 5
  }

  take_job(tab, "A friend's dollhouse")
  expect tab.count(css(".room")) == 2
}

type Before = newcomer | back_from_a_visit | ring_lost_at_home | ring_lost_on_a_visit

fn open_after(before: Before) -> BrowserTab {
  if before == :newcomer { return open_tab("/") }

  // No draft begins with these moves, so a sound link has to ask.
  tab = open_tab("/?house=k1Al-k2Al-k3Al")
  if before != :ring_lost_on_a_visit { take_job(tab, "Your own dollhouse") }
  if before != :back_from_a_visit { tab.click("Lose a ring") }
  tab.reload()
  tab
}

test "a link opens exactly the house that it describes, or changes nothing" {
  set_time_limit(240s)
  seed = each(0..8)
  Draft { plan, sound } = draft(u64(seed), seed % 2)
  before = each(Before.all)
  tab = open_after(before)
  (was_saved, was_shown) = (tab.stored(:local, "dollhouse"), tab.texts(css(".notebook")))
  tab.visit("/?house={plan}")
  expect tab.count(css(".toast"), showing: refusal) == if plan == sound { 0 } else { 1 }

  can_open = plan == sound and before != :ring_lost_on_a_visit
  asks = can_open and before != :newcomer
  expect tab.is_visible("Replace it") == asks
  answer = if asks { each("Replace it", "Cancel", "reload") } else { "" }
  if answer == "reload" { tab.reload() } else if asks { tab.click(answer) }
  if can_open and answer is "" | "Replace it" {
    expect shown_plan(tab) == plan and saved_in(tab).job == "visit"
  } else {
    expect tab.stored(:local, "dollhouse") == was_saved and tab.texts(css(".notebook")) == was_shown
  }
}

test "a link that's cut off opens only if it ends with a whole move" {
  plan = "k1Bl-p1Cl-x1B"[..each(0..=13)]
  tab = open_tab("/?house={plan}")
  if plan is "k1Bl" | "k1Bl-p1Cl" | "k1Bl-p1Cl-x1B" {
    expect tab.count(css(".toast")) == 0 and shown_plan(tab) == plan
  } else {
    expect tab.has_text(css(".toast"), refusal) and tab.count(css(".room")) == 5
  }
}

test "a newcomer's house can be shared, until Start over takes it down" {
  tab = open_tab("/")
  tab.click("Share")
  expect tab.has_text(css(".toast"), "A link to this house has been copied.")
  expect (tab.copied() else "").ends_with("?house={show_home}")
  tab.click("Start over")
  expect tab.is_visible("Take the whole house down?")
  expect tab.is_visible("Every room and pipe goes back in the box.")
  tab.click("Take it down")
  expect tab.is_disabled("Share") and tab.is_disabled("Lose a ring")
  expect tab.texts(css(".mischief small")) == ["That takes a working sink."]
}

test "a link's question says what would be lost" {
  tab = open_tab("/?house=k1Al")
  tab.visit("/?house=b1El")
  expect tab.is_visible("Replace this house with the one in the link?")
  expect tab.is_visible(
    "There's room for one friend's house. This one would go, with anything that you added to it."
  )
}
