import test_tabs { css, open_tab, wait }
import ./rules/samples { grand_hotel }
import ./steps { quote_on }

with test_tabs

test "the speaker's small bubble gives way to a warning in her room, and comes back" {
  tab = open_tab("/")
  tab.resize(390, 800)
  tab.visit("/?house=p1Al-p1Bl-p1Cl-p1Dl-k2Br")
  caption = css("p.speech")
  complaint = "My sink won't drain! Brick up a doorway below."
  mark_on_2b = css(".speaking[transform='translate(448.0 -184.0) scale(-1 1)']")
  expect tab.texts(caption) == [complaint] and tab.count(mark_on_2b) == 1

  tab.click("Refit")
  expect tab.texts(css("[data-plot='2B'] .price-tag text")) == ["1 won't", "drain", "64¢"]
  expect tab.texts(caption) == [complaint] and tab.count(css(".speaking")) == 0

  tab.click("kitchen")
  expect quote_on(tab, "2B") == ["61¢"]
  expect tab.texts(caption) == [complaint] and tab.count(mark_on_2b) == 1
}

test "in a short window, a tall house's tags are all large, and its speech is in the caption" {
  tab = open_tab("/?house={grand_hotel}")
  tab.click("Refit")
  wait(1s)
  words = tab.texts(css(".remarks q"))[0]
  expect tab.count(css(".price-tag")) == 18 and tab.count(css(".price-tag.large")) == 0
  expect tab.texts(css(".speech text")).join(" ") == words and tab.count(css("p.speech")) == 0

  tab.resize(1366, 625)
  expect tab.count(css(".price-tag")) == 18 and tab.count(css(".price-tag.large")) == 18
  expect tab.texts(css("p.speech")) == [words] and tab.count(css(".speech text")) == 0
}
