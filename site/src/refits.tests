// Refits, played through on the page.
import test_tabs { css, open_tab, wait }
import ./rules/samples { show_home }
import ./steps {
  best_bills, build, click_all, cross_dolls, drawn_pipes, dull_pipes, figures, lengths_in,
  open_cottage, quote_on, shown_plan,
}

with test_tabs

const tidy_home = "{show_home}-rb1Dl-rk2Cr"

test "two refits answer a newcomer's three complaints" {
  tab = open_tab("/")
  pipes = drawn_pipes(tab)
  click_all(tab, ["bedroom", "Refit"])
  expect quote_on(tab, "1D") == ["5¢"]
  tab.click("Refit 1D")
  expect tab.count(css(".room[transform='translate(672.0 0.0)'] .wallpaper-bedroom")) == 1
  expect cross_dolls(tab) == ["Winnie, bedroom 2B", "Ottilie, parlor 1C"]
  expect drawn_pipes(tab) == pipes and figures(tab)[0] == "105¢"

  click_all(tab, ["kitchen", "Flip", "Refit 2C"])
  expect figures(tab) == ["110¢", "2 of 2", "1"] and tab.count(css(".admiring")) == 5
  expect dull_pipes(tab).size == 10 and tab.count(css(".cap")) == 2
  expect (drawn_pipes(tab) + dull_pipes(tab)).sorted() == pipes
  expect tab.count(css(".doorway")) == 3 and shown_plan(tab) == tidy_home
}

test "a bathroom goes back over its open tops for the fee alone, and Undo takes that back" {
  tab = open_tab("/?house={tidy_home}")
  click_all(tab, ["Refit", "Flip"])
  expect quote_on(tab, "2C") == ["5¢"]
  tab.click("Refit 2C")
  expect dull_pipes(tab) == [] and tab.count(css(".cap")) == 0
  expect figures(tab) == ["115¢", "4 of 4", "2"]
  expect cross_dolls(tab) == ["Winnie, bedroom 2B", "Ottilie, parlor 1C"]
  tab.click("Undo")
  tab.reload()
  expect figures(tab)[0] == "110¢" and tab.count(css(".admiring")) == 5
}

test "picking a sink mirrors its room, and a ring then goes the new way" {
  tab = open_tab("/")
  pipes = drawn_pipes(tab)
  tab.click("Refit")

  // This is the middle of Clara's basin.
  tab.point_at(css(".picture"), 616.0, -220.0)
  tab.pointer_down()
  tab.pointer_up()
  expect tab.count(css(".lost")) == 0 and shown_plan(tab).ends_with("-w2Cr-rw2Cl")
  expect drawn_pipes(tab) == pipes and figures(tab)[0] == "105¢"

  tab.click("Lose a ring")
  way = tab.attribute(css(".water"), "points") else ""
  expect way.starts_with("504.0 -176.0") and way.contains("280.0 -146.0, 224.0 -140.0, 224.0 -66.0")
  expect tab.count(css(".hotspot")) == 0
  tab.click("Skip to the trap")
  expect tab.count(css(".hotspot")) == 0
  tab.click("Open the trap")
  expect tab.is_visible("Refit 2C")
}

test "a dry pipe is silent and keeps its wall, and is wet again below a new joint" {
  tab = open_tab("/?house=p1Cl-k2Cl")
  pipes = drawn_pipes(tab)
  expect figures(tab)[0] == "32¢"
  click_all(tab, ["Refit", "parlor", "Refit 2C"])
  expect figures(tab) == ["37¢", "0 of 0", "0"] and tab.is_disabled("Lose a ring")
  expect drawn_pipes(tab) == [] and dull_pipes(tab) == pipes

  click_all(tab, ["Refit", "Flip"])
  build(tab, "bedroom", "1B")
  expect tab.count(css(".doorway")) == 0 and cross_dolls(tab) == ["Ottilie, parlor 1C"]
  tab.click("kitchen")
  expect quote_on(tab, "2B") == ["6¢"]
  tab.click("Build on 2B")

  // Until the plumber gets there, the joint isn't mistaken for a drain.
  expect lengths_in(tab.attribute(css(".stubs .copper"), "d")) == []
  wait(3s)
  expect lengths_in(tab.attribute(css(".stubs .copper"), "d")) == ["392.0 -182.0L392.0 -176.0"]
  expect dull_pipes(tab) == ["504.0 -170.0L504.0 -164.0", "504.0 -176.0L504.0 -170.0"]
  expect figures(tab) == ["43¢", "1 of 1", "1"]
  expect cross_dolls(tab) == ["Mabel, bedroom 1B", "Ottilie, parlor 1C"]
  expect tab.texts(css(".cross q"))[0] == "Glug, glug, all night, right behind my bed."
}

test "a stranded sink is quoted for each kind, and mirroring lets it drain" {
  tab = open_tab("/?house=p1Al-p1Bl-p1Cl-p1Dl-k2Br")
  tab.click("Refit")
  expect quote_on(tab, "2B") == ["1 won't drain", "64¢"]
  expect tab.attribute("Refit 2B", "aria-description") == "1 won't drain, 64¢"
  tab.click("kitchen")

  // Flip makes no difference to a room that's mirrored.
  if each(false, true) { tab.click("Flip") }
  expect quote_on(tab, "2B") == ["61¢"]
  tab.click("Refit 2B")
  expect figures(tab)[..2] == ["61¢", "1 of 1"] and shown_plan(tab).ends_with("-rk2Bl")
}

test "a refit finishes a commission, and another spoils it but leaves the best bill" {
  tab = open_cottage()
  build(tab, "bedroom", "1C")
  build(tab, "bathroom", "2C")
  tab.click("Flip")
  build(tab, "kitchen", "1B")
  build(tab, "parlor", "2B")
  wait(10s)
  expect figures(tab)[0] == "43¢" and tab.texts(css(".broken span")) == ["No gurgling near a bed"]

  click_all(tab, ["Refit", "bedroom"])
  expect tab.count(css(".offer")) == 1
  tab.click("Refit 1C")
  expect figures(tab)[0] == "48¢" and tab.count(css(".confetti")) > 0
  expect best_bills(tab) == ["Done for 48¢"]
  is_spoiled = each(true, false)
  if is_spoiled {
    tab.click("Refit 1C")
    expect figures(tab)[0] == "53¢" and tab.count(css(".confetti")) == 0
    expect best_bills(tab) == ["Done for 48¢"]
  }

  wait(5s)
  expect tab.count(css(".lost")) == if is_spoiled { 0 } else { 1 }
}

test "a refit puts the old room back in the stock, to be built elsewhere" {
  tab = open_cottage()
  build(tab, "parlor", "1C")
  build(tab, "bathroom", "2C")
  tab.click("Flip")
  build(tab, "bedroom", "1B")
  expect figures(tab)[0] == "40¢"
  click_all(tab, ["Refit", "kitchen"])
  expect quote_on(tab, "1B") == ["8¢"]
  tab.click("Refit 1B")
  expect tab.texts(css(".stock")) == ["×0", "×0", "×0", "×1"]
  click_all(tab, ["Refit", "Build on 2B"])
  expect best_bills(tab) == ["Done for 48¢"]
}

test "the keyboard refits a room, and keeps its place" {
  tab = open_tab("/")
  tab.press("e")
  tab.press("4")
  tab.focus("Refit 1C")
  tab.press("tab")

  // Measuring moves the test to Chromium, which has its own ideas of what Tab stops at.
  preview = css("[data-plot='1D'] .wallpaper-bedroom")
  expect tab.is_visible(preview) and tab.bounding_box(preview).width > 0.0
  for key in ["enter", "space"] { tab.press(key) }
  expect tab.is_focused("Refit 1D") and shown_plan(tab).ends_with("-w2Cr-rb1Dl-rb1Dr")
}

test "pointing at a room shows it as it would be, with the pipes that are then laid" {
  tab = open_tab("/")
  pipes = drawn_pipes(tab)
  click_all(tab, ["Refit", "Flip"])
  preview =
    css("[data-plot='1C'] [transform='translate(672.0 0.0) scale(-1 1)'] .wallpaper-bathroom")
  expect not tab.is_visible(preview)
  tab.hover("Refit 1C")
  expect tab.is_visible(preview)
  planned = lengths_in(tab.attribute(css("[data-plot='1C'] .planned"), "d"))
  tab.click("Refit 1C")
  wait(10s)
  expect planned.size > 0 and drawn_pipes(tab) == (pipes + planned).sorted()
  tab.click("Undo")
  expect drawn_pipes(tab) == pipes and dull_pipes(tab) == [] and figures(tab)[0] == "100¢"
}

test "a room that has just been refitted isn't hidden by its next preview" {
  tab = open_tab("/")
  preview = css("[data-plot='1D'] .wallpaper")
  click_all(tab, ["bedroom", "Refit", "Refit 1D"])
  expect not tab.is_visible(preview)
  tab.hover("Refit 1C")
  tab.hover("Refit 1D")
  expect tab.is_visible(preview)

  // Another kind is previewed at once.
  tab.click("Refit 1D")
  expect not tab.is_visible(preview)
  tab.press("2")
  expect tab.is_visible(css("[data-plot='1D'] .wallpaper-kitchen"))
}
