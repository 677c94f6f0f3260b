// Playing by finger on a small screen.
import test_tabs { css, open_blank_tab }
import ../steps { best_bills, build_bricked_townhouse, cross_dolls, figures, open_touch_screen }
import ./measures { expect_banners_cover_nothing, is_within }

with test_tabs

test "the page fits a phone, and a plot or a room can be tapped" {
  tab = open_blank_tab()
  tab.add_touch_screen()
  tab.resize(360, 740)
  tab.visit("/")
  expect not tab.overflows_horizontally(css("html"))
  tab.tap("Build on 1A")
  expect tab.count(css(".room")) == 6
  tab.tap("Refit")
  tab.tap("Refit 1C")
  expect tab.count(css(".room .wallpaper-bathroom")) == 3
}

test "a phone knocks through by touch, with every tool's label whole" {
  set_time_limit(120s)
  tab = open_blank_tab()
  tab.add_touch_screen()
  tab.set_reduced_motion(true)
  tab.resize(each(390, 320), 800)
  tab.visit("/?house=p1Al-p1Bl-p1Cl-p1Dl-x1B")
  expect cross_dolls(tab) == ["Ottilie, parlor 1C", "Mabel, parlor 1B"]
  for target in ["Knock through", "Knock through the wall right of 1B"] {
    tab.tap(target)
    expect_banners_cover_nothing(tab)
    for tool in ["Flip", "Refit", "Brick up", "Knock through", "Undo", "Start over"] {
      expect not tab.overflows_horizontally(tool)
      expect is_within(tab.bounding_box(tool), tab.bounding_box(css(".tray")))
    }
  }

  expect cross_dolls(tab) == [] and figures(tab)[0] == "0¢"
}

test "on a phone held sideways, a finger can knock through the townhouse's wall" {
  set_time_limit(120s)
  (width, height) = each((915, 412), (897, 414), (915, 360), (844, 390))
  tab = open_touch_screen(width, height)
  build_bricked_townhouse(tab)
  tab.tap("Knock through")
  expect tab.texts(css(".banner p")).size == 2
  expect tab.bounding_boxes(css(".room")).all(room => room.width >= 86.0 and room.height >= 50.0)
  wall = tab.bounding_box(css(".door-outline"))
  expect wall.width >= 26.0 and wall.height >= 44.0
  tab.tap("Knock through the wall right of 1D")
  expect best_bills(tab) == ["Done for 78¢"]
}
