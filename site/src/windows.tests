// The house and its prices, as they measure in windows of every shape.
import test_tabs { css, open_tab, wait }
import ./phone { expect_legible }
import ./steps { best_bills, build_bricked_townhouse, grand_hotel, load, open_touch_screen }

with test_tabs

test "on a phone held sideways, a finger can knock through the townhouse's wall" {
  set_time_limit(120s)
  (width, height) = each((915, 412), (897, 414), (915, 360), (844, 390))
  tab = open_touch_screen(width, height)
  build_bricked_townhouse(tab)
  tab.tap("Knock through")
  expect tab.texts(css(".banner p")).size == 2
  expect tab.bounding_boxes(css(".room")).all(room => room.width >= 86.0 and room.height >= 50.0)
  wall = tab.bounding_box(css(".door-outline"))
  expect wall.width >= 26.0 and wall.height >= 44.0
  tab.tap("Knock through the wall right of 1D")
  expect best_bills(tab) == ["Done for 78¢"]
}

test "on a laptop, a tall house's prices can be read at any zoom, and every tool can be reached" {
  set_time_limit(120s)
  tab = open_tab("/?house={grand_hotel}")
  tab.set_frame_rate(4)
  is_commission = each(false, true)
  if is_commission { load(tab, :hotel, grand_hotel) }
  tab.click("Refit")
  wait(3s)
  expect tab.count(css(".banner")) == if is_commission { 2 } else { 1 }
  for (width, height) in [(1366, 625), (1093, 500), (911, 417)] {
    tab.resize(width, height)
    if not is_commission {
      expect tab.count(css(".price-tag:not(.stranding)")) == 14
        and tab.count(css(".stranding")) == 4
    }

    expect_legible(tab)
    banners = tab.bounding_boxes(css(".banner"))
    for part in tab.bounding_boxes(css(".room, .pipes, .trap")) {
      expect not banners.any(banner => banner.overlaps(part))
    }

    for tool in ["bedroom", "Flip", "Refit", "Brick up", "Knock through", "Undo", "Start over"] {
      tab.hover(tool)
    }
  }
}
