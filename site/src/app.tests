import test_tabs { css, open_tab }

with test_tabs

test "a newcomer finds a house with doorways, whose kitchen drains to the trap" {
  tab = open_tab("/")
  expect tab.count(css(".room")) == 5 and tab.count(css(".room .wallpaper-bedroom")) == 2
  expect tab.count(css(".doorway")) == 3
  pipes = tab.attribute(css(".pipes .copper"), "d") else ""
  expect pipes.contains("M280.0 8.0L280.0 17.0") and pipes.contains("M504.0 89.0L560.0 98.0")
}

test "a toddler can't break it" {
  set_time_limit(120s)
  tab = open_tab("/")
  tab.set_frame_rate(4)
  tab.run_random_steps(80)
}
