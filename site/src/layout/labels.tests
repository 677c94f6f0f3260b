// Dialogs, labels and badges, as they measure on narrow screens.
import test_tabs { BrowserTab, css }
import ../rules/jobs { Job }
import ../rules/samples { grand_hotel, show_home }
import ../steps { finish_cottage, load, open_touch_screen, take_job }
import ./measures { is_within }

with test_tabs

const every_job_done: List<(Job, Int)> = [
  (:cottage, 43), (:townhouse, 78), (:bakery, 60), (:towers, 140), (:lodgings, 150), (:hotel, 122),
]

fn expect_book_fits(tab: BrowserTab) {
  expect not tab.overflows_horizontally(css("html, dialog, .job"))
  book = tab.bounding_box(css("dialog"))
  expect book.x >= 0.0 and book.x + book.width <= 320.0
  cards = tab.bounding_boxes(css(".job"))
  expect cards.all(card => card.x >= book.x and card.x + card.width <= book.x + book.width)
  expect tab.bounding_boxes(css(".badge")).all(badge => cards.any(card => is_within(badge, card)))
}

test "on the narrowest phone, Bathroom is inside its card" {
  tab = open_touch_screen(320, 568)
  expect tab.attribute("bathroom", "aria-pressed") == "true"
  expect not tab.overflows_horizontally(css(".room-card, .room-card span"))
}

test "on the narrowest phone, the order book shows the best bills whole" {
  set_time_limit(120s)
  tab = open_touch_screen(320, 568)
  take_job(tab, "Honeymoon Cottage")
  finish_cottage(tab)
  tab.tap("Jobs")
  expect tab.texts(css(".badge")) == ["Done for 43¢"]
  expect_book_fits(tab)
  load(tab, :own_house, show_home, bills: every_job_done)
  expect tab.count(css(".badge")) == 6
  expect_book_fits(tab)
}

fn expect_words_whole(tab: BrowserTab, width: Int) {
  expect not tab.overflows_horizontally(css("html, dialog, button, button span, .badge"))
  for box in tab.bounding_boxes(css("dialog, dialog *:not(svg *), button")) {
    expect box.x >= 0.0 and box.x + box.width <= F64(width)
  }

  buttons = tab.bounding_boxes(css("button"))
  for part in tab.bounding_boxes(css("button > *")) {
    expect buttons.any(button => is_within(part, button))
  }
}

test "from 320 pixels up, every dialog fits, and every label and badge is inside its button" {
  set_time_limit(120s)
  tab = open_touch_screen(320, 568)
  load(tab, :hotel, grand_hotel, others: [(:visit, "k1Bl")], bills: every_job_done)
  match each("Knock through", "Lose a ring", "Jobs", "Help", "Start over", "a link") {
    "a link" => tab.visit("/?house=b1El")
    button => tab.click(button)
  }

  for width in [320, 335, 352, 353, 360, 390, 430, 480, 481, 576, 577, 896, 897, 1180] {
    tab.resize(width, 568)
    expect_words_whole(tab, width)
  }
}
