import test_tabs { becomes_true, css, open_tab }
import ./steps { click_all, cross_dolls, dull_pipes, figures }

with test_tabs

test "a newcomer finds a house with doorways, whose kitchen drains to the trap" {
  tab = open_tab("/")
  expect tab.count(css(".room")) == 5 and tab.count(css(".room .wallpaper-bedroom")) == 2
  expect tab.count(css(".doorway")) == 3
  pipes = tab.attribute(css(".pipes .copper"), "d") else ""
  expect pipes.contains("M280.0 8.0L280.0 17.0") and pipes.contains("M504.0 89.0L560.0 98.0")
}

test "the README's first game plays as it's shown" {
  tab = open_tab("/")
  tab.set_frame_rate(10)
  expect tab.count(css(".room")) == 5 and figures(tab)[0] == "100¢"
  expect cross_dolls(tab) == ["Winnie, bedroom 2B", "Posy, bedroom 1D", "Ottilie, parlor 1C"]
  expect tab.count(css(".gurgle")) == 2 and tab.has_text(css(".cross q"), "one downpipe")

  click_all(tab, ["Refit", "bedroom", "Refit 1D"])
  expect figures(tab)[0] == "105¢" and not cross_dolls(tab).has("Posy, bedroom 1D")

  click_all(tab, ["kitchen", "Flip", "Refit 2C"])
  expect figures(tab)[0] == "110¢" and tab.count(css(".admiring")) == 5
  expect not dull_pipes(tab).is_empty()

  tab.click("Lose a ring")
  expect becomes_true(20s, () => tab.is_visible("Clara's ring is safe in the trap."))

  tab.click("Open the trap")
  expect tab.has_text(css(".speech"), "My ring!") and figures(tab)[0] == "110¢"
}

test "a toddler can't break it" {
  set_time_limit(120s)
  tab = open_tab("/")
  tab.set_frame_rate(4)
  tab.run_random_steps(80)
}
