import test_tabs { css, open_tab, wait }
import ./rules/samples { stranded_kitchen }
import ./steps { build, drawn_pipes, figures, lengths_in, open_empty_site, quote_on }

with test_tabs

test "each free plot has a quote for the chosen room, which a flip changes" {
  tab = open_empty_site()
  tab.click("kitchen")
  expect tab.texts(css(".price-tag")) == ["28¢", "20¢", "12¢", "16¢", "24¢"]
  tab.click("Flip")
  expect tab.texts(css(".price-tag")) == ["24¢", "16¢", "12¢", "20¢", "28¢"]
  tab.click("parlor")
  expect tab.texts(css(".price-tag")) == List.filled(5, "No pipes")
}

test "the pipes that are laid are the ones in the preview, and Undo takes just those away" {
  tab = open_empty_site()
  build(tab, "kitchen", "1C")
  wait(10s)
  before = drawn_pipes(tab)
  tab.click("bathroom")
  planned = lengths_in(tab.attribute(css("[data-plot='2C'] .planned"), "d"))
  tab.click("Build on 2C")
  wait(10s)
  expect before.size == 10 and planned.size > 0
  expect drawn_pipes(tab) == (before + planned).sorted()
  tab.click("Undo")
  expect drawn_pipes(tab) == before and tab.count(css(".room")) == 1
}

test "the keyboard stacks rooms until the column is full" {
  tab = open_empty_site()
  tab.focus("Build on 1A")
  for _ in 0..6 { tab.press("enter") }
  expect tab.count(css(".room")) == 4 and tab.count(css(".offer")) == 4
}

test "a sink that can't drain is foretold, and bricks mend it" {
  tab = open_empty_site()
  build(tab, "parlor", "1A 1B 1C 1D 1E")
  tab.click("kitchen")
  expect quote_on(tab, "2C") == ["1 won't drain"]
  tab.click("Build on 2C")
  wait(10s)
  expect drawn_pipes(tab) == []
  tab.click("Brick up")
  expect tab.texts(css(".price-tag")) == ["Mends 1 for 48¢", "Mends 1 for 32¢", "Mends 1 for 36¢"]
  expect tab.attribute("Brick up the doorway right of 1B", "aria-description") == "Mends 1 for 32¢"
  tab.click("Brick up the doorway right of 1B")
  wait(10s)
  expect drawn_pipes(tab).has("448.0 -140.0L448.0 -66.0")
  expect tab.count(css(".doorway")) == 3 and tab.count(css(".bricked")) == 1
  expect tab.attribute(css(".bricked"), "transform") == "translate(448.0 0.0)"
}

test "starting over can be called off" {
  tab = open_tab("/")
  tab.click("Start over")
  tab.click("Cancel")
  expect tab.count(css(".room")) == 5
}

test "an empty site has nothing to undo" {
  tab = open_empty_site()
  expect tab.is_disabled("Undo") and tab.is_disabled("Start over")
}

test "a flipped room is drawn mirrored, with its drain under its sink" {
  tab = open_empty_site()
  build(tab, "kitchen", "1A")
  tab.click("Flip")
  build(tab, "kitchen", "1B")
  wait(6s)
  expect tab.count(css(".room[transform='translate(0.0 0.0)']")) == 1
  expect tab.count(css(".room[transform='translate(448.0 0.0) scale(-1 1)']")) == 1
  drains = drawn_pipes(tab).filter(pipe => pipe.contains(" 8.0L"))
  expect drains == ["392.0 8.0L392.0 17.0", "56.0 8.0L56.0 17.0"]
}

test "a quote leaves out the pipes that are already paid for" {
  tab = open_empty_site()
  build(tab, "kitchen", "1A")

  // The new sink drops five notches into the first one's run.
  expect quote_on(tab, "1B") == ["5¢"]
}

test "a plot shows its preview while it has the keyboard's focus" {
  tab = open_tab("/")
  preview = css("[data-plot='1E'] .planned")
  expect not tab.is_visible(preview)
  tab.focus("Build on 1A")
  tab.press("tab")
  expect tab.is_visible(preview) and tab.bounding_box(preview).width > 0.0
}

test "a room that mends one drain and strands another is quoted as doing both" {
  tab = open_tab("/?house={stranded_kitchen}")
  expect quote_on(tab, "2B") == ["1 won't drain", "Mends 1 for 87¢"]
  tab.click("Build on 2B")
  expect figures(tab)[..2] == ["87¢", "3 of 4"]
  expect tab.texts(css(".cross q")) == ["My bath won't drain! Brick up a doorway below."]
}

test "a room that only partly drains still shows its price" {
  tab = open_tab("/?house=p1Al-p1Bl-p1Cl-p1Dl")
  expect quote_on(tab, "2B") == ["1 won't drain", "59¢"]
  expect tab.attribute("Build on 2B", "aria-description") == "1 won't drain, 59¢"
  tab.click("Build on 2B")
  expect figures(tab)[..2] == ["59¢", "2 of 3"]
}
