import test_tabs { css, open_tab }
import ./steps { build }

with test_tabs

test "a yes to taking down the cottage leaves the player's own house standing" {
  (first, second) = (open_tab("/"), open_tab("/"))
  first.click("Jobs")
  first.click("Honeymoon Cottage")
  build(first, "parlor", "1B")
  first.click("Start over")
  second.click("Jobs")
  second.click("Your own dollhouse")
  first.click("Take it down")
  expect first.count(css(".room")) == 5 and second.count(css(".room")) == 5
}
