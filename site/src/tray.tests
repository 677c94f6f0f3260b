import test_tabs { BrowserTab, css, open_tab, wait }
import ./keys { commands }
import ./rules/jobs { Job }
import ./steps { build, build_bricked_townhouse, click_all, figures, offered_plots, take_job }

with test_tabs

fn lit(tab: BrowserTab) -> List<Text> {
  buttons: List<Text> = [
    "bathroom", "kitchen", "parlor", "bedroom", "Refit", "Brick up", "Knock through",
  ]
  buttons.filter(button => tab.attribute(button, "aria-pressed") == "true")
}

test "Refit offers rooms in place of plots and sinks, until it's pressed again" {
  tab = open_tab("/")
  tab.click("Refit")
  expect tab.count(css(".hotspot")) == 5 and tab.is_visible("Refit 1B")
  expect not tab.is_visible("Build on 1A") and not tab.is_visible("Or pick any working sink.")
  for button in ["parlor", "Flip", "Refit 1D", "Undo"] { tab.click(button) }
  expect lit(tab) == ["parlor", "Refit"]
  tab.click("Refit")
  expect lit(tab) == ["parlor"] and not tab.is_visible("Refit 1B")
  expect tab.is_visible("Build on 1A") and tab.is_visible("Or pick any working sink.")
}

test "Refit and Brick up take each other's place, and the kind of room is remembered" {
  tab = open_tab("/")
  for button in ["bedroom", "Refit", "Brick up"] { tab.click(button) }
  expect lit(tab) == ["Brick up"]
  tab.click("Refit")
  expect lit(tab) == ["bedroom", "Refit"]
}

test "Knock through is picked and left as Brick up is" {
  tab = open_tab("/")
  picked = each("Knock through", "Brick up")
  for button in ["bedroom", "Refit", picked, picked, "Flip", "Undo"] { tab.click(button) }
  expect lit(tab) == [picked]
    and not tab.is_visible("Refit 1B")
    and not tab.is_visible("Build on 1A")
  next = each("kitchen", "Refit", "Brick up", "Knock through")
  tab.click(next)
  expect lit(tab) == if next == "Refit" { ["bedroom", "Refit"] } else { [next] }
}

test "Refit goes off when the job changes, in any tab, and not when it stays" {
  (tab, other) = (open_tab("/"), open_tab("/"))
  tab.click("Refit")
  build(other, "parlor", "1A")
  take_job(tab, "Your own dollhouse")
  expect lit(tab) == ["bathroom", "Refit"] and tab.is_visible("Refit 1A")
  take_job(each(tab, other), "Honeymoon Cottage")
  expect lit(tab) == ["bathroom"]
  take_job(tab, "Your own dollhouse")
  expect lit(tab) == ["bathroom"]
  tab.click("Brick up")
  take_job(tab, "Honeymoon Cottage")
  expect lit(tab) == ["bathroom"]
}

test "a kind that has run out can be chosen only while Refit is on" {
  tab = open_tab("/")
  take_job(tab, "Honeymoon Cottage")
  build(tab, "bathroom", "1B")
  tab.click("Refit")
  expect lit(tab) == ["kitchen", "Refit"]
  tab.click("bathroom")
  expect lit(tab) == ["bathroom", "Refit"]
  tab.click("Refit")
  expect lit(tab) == ["kitchen"] and tab.is_disabled("bathroom")
}

test "two tabs refit the same house in turn, and each sees the other's work" {
  (first, second) = (open_tab("/"), open_tab("/"))
  for tab in [first, second] {
    tab.click("bedroom")
    tab.click("Refit")
  }

  first.click("Refit 1D")
  second.click("Refit 1D")
  expect figures(first)[0] == "110¢" and first.count(css(".gurgle")) == 2
  second.click("Lose a ring")
  expect not first.is_visible("Refit 1D")
}

test "the job after a knock or a brick opens ready to build" {
  tab = open_tab("/")
  tab.set_frame_rate(10)
  build_bricked_townhouse(tab)
  click_all(tab, ["Knock through", "Knock through the wall right of 1D"])
  wait(5s)
  click_all(tab, ["Skip to the trap", "Open the trap", "Next job"])
  expect tab.texts(css(".brief h2")) == ["Honeymoon Cottage"] and lit(tab) == ["bedroom"]
  expect offered_plots(tab) == ["1B", "1C"] and tab.count(css(".price-tag")) == 2
  tab.click("Brick up")
  take_job(tab, "The Attic Bakery")
  expect lit(tab) == ["bedroom"] and offered_plots(tab) == ["1A", "1B", "1C", "1D", "1E"]
  tab.click("Knock through")
  expect tab.texts(css(".banner p"))
    == ["There's nothing to knock through. No wall is bricked up. Pick a room to build."]
}

test "whatever was in hand, a job that has just opened offers its plots, in every tab" {
  set_time_limit(120s)
  (tab, other) = (open_tab("/?house=k1Bl"), open_tab("/"))
  key = each(commands.filter(command => command.id != :lose_ring).map(command => command.keys))
  for i, job in Job.all {
    for player in [tab, other] { player.press(key.replace("mod", "ctrl")) }
    take_job(if i % 2 == 0 { tab } else { other }, job.title)
    for player in [tab, other] {
      expect offered_plots(player).size >= 2 and player.count(css(".banner")) == 0
    }
  }
}
