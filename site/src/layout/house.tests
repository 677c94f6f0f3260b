// The house and its prices, as they measure in windows of every shape.
import random
import test_tabs { BrowserTab, css, open_tab, wait }
import ../rules/jobs { Job }
import ../rules/samples { full_house, grand_hotel, show_home, stranded_kitchen, unplumbed_house }
import ../steps { load, open_touch_screen }
import ./measures { expect_banners_cover_nothing, expect_legible, is_within }

with test_tabs

test "on a laptop, a tall house's prices can be read at any zoom, and every tool can be reached" {
  set_time_limit(120s)
  tab = open_tab("/?house={grand_hotel}")
  tab.set_frame_rate(4)
  is_commission = each(false, true)
  if is_commission { load(tab, :hotel, grand_hotel) }
  tab.click("Refit")
  wait(3s)
  for (width, height) in [(1366, 625), (1093, 500), (911, 417)] {
    tab.resize(width, height)
    if not is_commission {
      expect tab.count(css(".price-tag:not(.stranding)")) == 14
        and tab.count(css(".stranding")) == 4
    }

    expect_legible(tab)
    expect_banners_cover_nothing(tab, count: if is_commission { 2 } else { 1 })
    for tool in ["bedroom", "Flip", "Refit", "Brick up", "Knock through", "Undo", "Start over"] {
      tab.hover(tool)
    }
  }
}

// The extremes, some common screens, both sides of each change of layout, and twelve at random.
fn windows(seed: u64) -> List<(Int, Int)> {
  var dice = random.new(seed)
  chosen: List<(Int, Int)> = [
    (390, 200), (390, 360), (390, 1400), (577, 360), (768, 1024), (896, 414), (897, 360),
    (897, 1400), (1024, 768), (1219, 752), (1220, 623), (1220, 624), (1280, 800), (1536, 730),
    (2560, 300), (2560, 1300),
  ]
  chosen + List.filled_by(12, _ => (390 + dice.below(1300), 300 + dice.below(700)))
}

// How wide a room must be drawn in each job, which is as wide as it has always been at 390 by 800.
table least_room_width(job: Job) -> F64 {
  :cottage                           => 110.5
  :townhouse or :towers or :lodgings => 86.5
  else                               => 69.3
}

fn expect_house_in_sight(tab: BrowserTab, job: Job, window_height: Int) {
  expect not tab.overflows_horizontally(css("html"))
  picture = tab.bounding_box(css(".picture"))
  expect window_height < 360 or picture.height <= F64(window_height)
  rooms = tab.bounding_boxes(css(".room"))
  expect rooms.all(room => room.width >= least_room_width(job) and is_within(room, picture))
  if tab.count(css(".price-tag")) > 0 { expect_legible(tab, words: :quotes) }
}

test "in any window, with any tool, hint or verdict, the house is large and its quotes legible" {
  set_time_limit(240s)
  (job, plan, keys) = each<(Job, Text, Text)>(
    (Job.own_house, show_home, "1 3 e"),
    (Job.own_house, stranded_kitchen, "1 b k"),
    (Job.own_house, full_house, "b"),
    (Job.own_house, unplumbed_house, "e"),
    (Job.cottage, "p1Cl", "1 e"),
    (Job.townhouse, "k1Dl-p1El-w2Dr-w3Dr-x1D-b2Er-b3Er", "k e 4"),
    (Job.lodgings, "b1Al-b1Bl-b1Cl-b2Al-b2Bl-p2Cl", "1"),
    (Job.hotel, grand_hotel, "e 4 k"),
  )
  tab = open_touch_screen(390, 800)
  load(tab, job, plan)
  wait(1s)
  for key in keys.words() {
    tab.press(key)
    for (width, height) in windows(u64(plan.size) + u64(key[0])) {
      tab.resize(width, height)
      expect_house_in_sight(tab, job, height)
    }
  }
}
