import test_tabs { BrowserTab, css, open_tab, wait }
import ./rules/samples { show_home }
import ./steps { build, cross_dolls, figures, open_empty_site }

with test_tabs

test "an empty site has no bill and no dolls" {
  tab = open_empty_site()
  expect figures(tab) == ["0¢", "0 of 0", "0"]
  expect tab.has_text(css(".notebook"), "Nobody lives here yet.")
  expect tab.count(css(".speech")) == 0
}

test "a pipe behind a bed wakes its doll, who is heard first" {
  tab = open_empty_site()
  build(tab, "bedroom", "1C")
  expect tab.count(css(".gurgle")) == 0
  build(tab, "kitchen", "2C")
  wait(4s)

  // That's 8¢ through the floor, 10¢ down the wall and 14¢ across the base.
  expect figures(tab) == ["32¢", "1 of 1", "1"]
  expect tab.texts(css(".remarks small")) == ["Ottilie, bedroom 1C", "Clara, kitchen 2C"]
  expect tab.texts(css(".cross q")) == ["There's gurgling behind my bed!"]
  expect tab.texts(css(".speech text")) == ["There's gurgling", "behind my bed!"]
  expect tab.count(css(".gurgle")) == 1 and tab.count(css(".heart")) == 0
  wait(5s)
  expect tab.texts(css(".speech text")).join(" ") == "What a wide plughole this sink has."
}

test "each of the other complaints is put in words that fit it" {
  (plan, words) = each(
    ("k1Cl-w1Bl-b2Cr-w2Br", "Must it all gurgle under my bed?"),
    ("p1Al-b1Bl-x1A", "Bricks, where a doorway ought to be!"),
    ("p1Al-k2Al-k1El-k2El", "A nice house makes do with one downpipe."),
  )
  expect open_tab("/?house={plan}").texts(css(".cross q")) == [words]
}

test "everyone admires a tidy house" {
  tab = open_empty_site()
  build(tab, "parlor", "1C")
  build(tab, "kitchen", "2C 3C")

  // The second sink costs 8¢ in its floor, 10¢ in the wall, and 3¢ to slope into the first's drain.
  expect figures(tab) == ["53¢", "2 of 2", "1"]
  expect tab.count(css(".admiring")) == 3 and tab.count(css(".heart")) == 3
}

test "a fixture that can't drain is counted, marked and complained of" {
  tab = open_empty_site()
  build(tab, "bedroom", "1A 1B 1C 1D")
  build(tab, "bathroom", "2B")
  expect figures(tab)[1] == "2 of 3"
  expect tab.attribute(css(".out-of-order"), "transform") == "translate(392.0 -210.0)"
  expect tab.texts(css(".cross q"))[0] == "My bath won't drain! Brick up a doorway below."
}

test "Clara is overheard crying for her ring, until she has it back" {
  tab = open_tab("/")
  before = tab.texts(css(".remarks li"))
  tab.click("Lose a ring")
  expect tab.texts(css(".remarks q"))[0] == "Oh no, oh no, no! My wedding ring!"
  expect tab.texts(css(".remarks small"))[0] == "Clara, bathroom 2C"
  tab.click("Skip to the trap")
  tab.click("Open the trap")
  wait(3s)
  expect tab.texts(css(".remarks li")) == before
}

// Who is cross, and who admires the plumbing.
fn opinions_in(tab: BrowserTab) -> (List<Text>, List<Text>) {
  (cross_dolls(tab).sorted(), tab.texts(css(".admiring small")).sorted())
}

test "whoever loses a ring heads the list with her bubble's line, and nothing else changes" {
  // Mabel is content, Clara and Edith admire their house, and Winnie's bath won't drain.
  (plan, doll) = each(
    (show_home, "Mabel"),
    ("p1Cl-k2Cl-k3Cl", "Clara"),
    ("p1Cl-k2Cl-k3Cl", "Edith"),
    ("b1Al-b1Bl-b1Cl-b1Dl-w2Bl-b2Ar", "Winnie"),
  )
  tab = open_tab("/?house={plan}")
  (before, opinions) = (tab.texts(css(".remarks li")), opinions_in(tab))
  tab.click("Drop {doll}'s ring")
  if each(false, true) { tab.reload() }
  expect tab.texts(css(".remarks q"))[0] == tab.texts(css(".speech text")).join(" ")
  expect tab.texts(css(".remarks small"))[0].starts_with(doll)
  expect tab.texts(css(".remarks li"))[1..] == before.filter(row => not row.contains(doll))
  expect opinions_in(tab) == opinions

  if tab.is_visible("Skip to the trap") { tab.click("Skip to the trap") }
  tab.click("Open the trap")
  expect tab.texts(css(".remarks li")) == before
}
