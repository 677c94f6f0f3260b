import test_tabs { css, open_tab, wait }
import ./rules/samples { solution }
import ./steps { build, cross_dolls, figures, finish_cottage, load, open_cottage, take_job }

with test_tabs

test "a commission offers only its own plots, and its rooms run out" {
  tab = open_cottage()
  expect tab.texts(css(".offer .plot-name")) == ["1B", "1C"]
  build(tab, "bathroom", "1B")
  expect tab.texts(css(".stock")) == ["×0", "×1", "×1", "×1"] and tab.is_disabled("bathroom")
  expect tab.texts(css(".broken span")) == ["No bathroom on the ground floor"]
  expect tab.count(css(".met")) == 0
  tab.click("Build on 1C")
  expect tab.texts(css(".stock")) == ["×0", "×0", "×1", "×1"]
}

test "a full house that breaks a wish isn't done" {
  tab = open_cottage()
  build(tab, "bathroom", "1B 1C 2B 2C")
  wait(20s)
  expect tab.is_visible("The rooms are all in, with 1 wish not met.")
  expect tab.texts(css(".met span"))
    == ["Everything drains", "No gurgling near a bed", "A bill of 48¢ or less"]
  tab.click("Try again")
  tab.click("Take it down")
  expect tab.count(css(".room")) == 0
  tab.click("Jobs")
  expect tab.count(css(".badge")) == 0
}

test "a dearer finish leaves the best bill, and the last job closes the book" {
  tab = open_cottage()
  commissions = Job.all.filter(job => job.commission() is not none)
  load(
    tab,
    :cottage,
    "",
    bills: commissions.map(job => (job, if job == :cottage { 40 } else { 1 })),
  )
  finish_cottage(tab)
  tab.reload()
  expect tab.is_visible("That's every job in the book. The plumber puts the kettle on.")
  tab.click("Jobs")
  expect tab.texts(css(".badge"))[0] == "Done for 40¢"
}

test "jobs can be played when the browser can't save" {
  tab = open_tab("/")
  tab.set_storage_full(true)
  take_job(tab, "Honeymoon Cottage")
  build(tab, "parlor", "1B")
  expect tab.texts(css(".brief h2")) == ["Honeymoon Cottage"] and tab.count(css(".room")) == 1
}

test "a plot says which room the client wants on it" {
  tab = open_tab("/")
  take_job(tab, "The Attic Bakery")
  build(tab, "parlor", "1C")
  expect tab.texts(css("[data-plot='2C'] .plot-name")) == ["2C", "bathroom wanted"]
  expect tab.count(css(".plot-name", text: "bathroom wanted")) == 1
}

test "a save can't bring a commission rooms that are off its plots or out of stock" {
  tab = open_tab("/")
  load(tab, :cottage, "p1Al-k1Bl-k1Cl")
  expect tab.texts(css(".remarks small")) == ["Mabel, kitchen 1B"]
  expect tab.has_text(css(".toast"), "couldn't be restored")
}

test "a save can't refit a room as one that's out of stock" {
  tab = open_tab("/")
  load(tab, :cottage, "k1Bl-p1Cl-rk1Cl-rb1Cl")
  expect tab.texts(css(".remarks small")) == ["Ottilie, bedroom 1C", "Mabel, kitchen 1B"]
  expect figures(tab)[0] == "25¢"
  expect tab.has_text(css(".toast"), "couldn't be restored")
}

test "a wall that a pipe took first breaks a wish that doesn't blame the player" {
  tab = open_tab("/")
  take_job(tab, "The Narrow Townhouse")
  build(tab, "parlor", "1E")
  build(tab, "bathroom", "2E")
  build(tab, "kitchen", "1D")
  expect figures(tab)[0] == "59¢"
  expect tab.texts(css(".broken span")) == ["A doorway between all neighbors"]
  expect cross_dolls(tab) == ["Hattie, parlor 1E"]
  expect tab.texts(css(".cross q")) == ["Bricks, where a doorway ought to be!"]
}

test "every client who wants doorways judges either cause alike, as Help says" {
  job = each(Job.all.filter(job => job.wishes().has(:all_doorways)))
  (left, right) = if job == :townhouse { ("D", "E") } else { ("B", "C") }
  (plan, has_doorway) = each(
    ("p1{right}l-b1{left}l", true),
    ("p1{right}l-b1{left}l-x1{left}", false),
    ("p1{right}l-k2{right}l-b1{left}l", false),
  )
  tab = open_tab("/")
  load(tab, job, plan)
  expect tab.count(css(".doorway")) == if has_doorway { 1 } else { 0 }
  expect tab.texts(css(".broken span")).has("A doorway between all neighbors") == not has_doorway
  expect cross_dolls(tab).any(doll => doll.contains("parlor")) == not has_doorway
  tab.click("Help")
  expect tab.has_text(css("dialog"), "whether a pipe or your bricks kept it out")
}

test "Next job opens the first in the book that isn't done" {
  tab = open_tab("/")
  load(tab, :bakery, solution(:bakery), bills: [(:cottage, 43), (:bakery, 60)])
  tab.click("Next job")
  expect tab.texts(css(".brief h2")) == ["The Narrow Townhouse"]
}
