import test_tabs { BrowserTab, css, open_tab, wait }
import ./steps { build, drawn_pipes, saved_in }

with test_tabs

test "a link shows a friend the same house, and leaves their own alone" {
  mine = open_tab("/")
  build(mine, "bathroom", "3B")
  wait(8s)
  mine.click("Share")
  query = (mine.copied() else "").cut('?').1 else ""

  theirs = open_tab("/?{query}", browser: "friend")
  expect drawn_pipes(theirs) == drawn_pipes(mine)
  build(theirs, "parlor", "1A")
  theirs.reload()
  expect theirs.count(css(".room")) == 7
  theirs.click("Jobs")
  expect theirs.count(css(".job")) == 8
  theirs.click("Your own dollhouse")
  expect theirs.count(css(".room")) == 5
}

test "a link that was cut short says so" {
  tab = open_tab("/?house=k1Bl-p1")
  expect tab.has_text(css(".toast"), "couldn't be read") and tab.count(css(".room")) == 5
  tab.click("Jobs")
  expect tab.count(css(".job")) == 7
}

test "a ring that's lost at home stays lost during a visit" {
  tab = open_tab("/")
  tab.click("Drop Mabel's ring")
  tab.visit("/?house=k1Al")
  tab.click("Drop Agnes's ring")
  tab.click("Skip to the trap")
  tab.click("Open the trap")
  tab.click("Jobs")
  tab.click("Your own dollhouse")
  expect tab.is_visible("Mabel's ring is safe in the trap.")
}

test "a link can't replace a friend's house that has a ring in its pipes" {
  tab = open_tab("/?house=k1Al")
  tab.click("Drop Agnes's ring")
  (link, rooms) = each(("/?house=k1Al", 1), ("/?house=p1Al-p1Bl", 2))
  tab.visit(link)
  expect tab.is_visible("Agnes's ring is safe in the trap.") and tab.count(css(".room")) == 1
  expect tab.has_text(css(".toast"), "open the link again")
  tab.click("Open the trap")
  tab.visit(link)
  if rooms == 2 { tab.click("Replace it") }
  expect tab.count(css(".room")) == rooms and not tab.is_visible("Open the trap")
}

test "opening a link again doesn't silently throw away what the visitor added" {
  tab = open_tab("/?house=k1Al")
  build(tab, "parlor", "1B 1C")
  tab.visit("/?house=k1Al")
  tab.reload()
  expect tab.count(css(".room")) == 3
}

test "a link asks first exactly when the last friend's house would lose something" {
  tab = open_tab("/?house=k1Al-p1Bl-x1A")
  (plan, would_lose) = each(
    ("k1Al-p1Bl-x1A", false),
    ("k1Al-p1Bl-x1A-b2Al", false),
    ("k1Al-p1Bl", true),
    ("k1Ar-p1Bl-x1A-b2Al", true),
    ("", true),
  )
  tab.visit("/?house={plan}")
  expect tab.is_visible("Replace it") == would_lose
  answer = if would_lose { each("Replace it", "Cancel") } else { "" }
  if would_lose { tab.click(answer) }
  kept = if answer == "Cancel" { "k1Al-p1Bl-x1A" } else { plan }
  expect saved_in(tab).plans.get("visit") == kept
}

const refusal = "The house in that link couldn't be read."

fn go_home(tab: BrowserTab) {
  tab.click("Jobs")
  tab.click("Your own dollhouse")
}

test "a link that's empty, or has a move that can't be made, is refused" {
  tab = open_tab("/?house=k1Bl-p1Cl")
  go_home(tab)
  for plan in ["k1Bl-w3Bl-p1Cl", "k1Bl-x1B", ""] {
    tab.visit("/?house={plan}")
    expect tab.count(css(".toast"), showing: refusal) == 1 and tab.count(css("dialog")) == 0
    expect tab.texts(css(".brief h2")) == ["Your own dollhouse"] and tab.count(css(".room")) == 5
  }

  tab.click("Jobs")
  tab.click("A friend's dollhouse")
  expect tab.count(css(".room")) == 2
}
