import test_tabs { BrowserTab, css, open_tab }
import ./rules/jobs { Job }
import ./steps { build, load, saved_in, take_job }

with test_tabs

test "a yes to taking down the cottage leaves the player's own house standing" {
  (first, second) = (open_tab("/"), open_tab("/"))
  take_job(first, "Honeymoon Cottage")
  build(first, "parlor", "1B")
  first.click("Start over")
  take_job(second, "Your own dollhouse")
  first.click("Take it down")
  expect first.count(css(".room")) == 5 and second.count(css(".room")) == 5
  expect first.has_text(css(".toast"), "nothing was taken down")
}

// What another tab can do while a question is waiting for its answer.
type Meddling =
  | look
  | add_a_room
  | undo
  | build_and_undo
  | swap_a_room
  | change_job
  | leave_and_return
  | lose_ring

fn meddle(tab: BrowserTab, meddling: Meddling, asked: Job) {
  match meddling {
    :look => tab.reload()
    :add_a_room => build(tab, "bedroom", "2B")
    :undo => tab.click("Undo")
    :build_and_undo => {
      build(tab, "bedroom", "2B")
      tab.click("Undo")
    }
    :swap_a_room => {
      tab.click("Undo")
      build(tab, "bedroom", "1C")
    }
    :change_job => take_job(tab, "Honeymoon Cottage")
    :leave_and_return => {
      take_job(tab, "Honeymoon Cottage")
      take_job(tab, asked.title)
    }
    :lose_ring => tab.click("Lose a ring")
  }
}

test "an answer changes no house but the one that was asked about, as it stood then" {
  set_time_limit(120s)
  (asked, answer, replacement) = each<(Job, Text, Text?)>(
    (Job.own_house, "Take it down", some("")),
    (Job.own_house, "Cancel", none),
    (Job.visit, "Replace it", some("b1El")),
  )

  // The houses are all alike, so only the job tells them apart.
  plan = "k1Bl-p1Cl"
  others = [Job.own_house, :cottage, :visit].filter(job => job != asked)
  asker = open_tab("/")
  load(asker, asked, plan, others: others.map(job => (job, "{plan}")))
  other = open_tab("/")
  if asked == :visit { asker.visit("/?house=b1El") } else { asker.click("Start over") }
  meddling = each(Meddling.all)
  meddle(other, meddling, asked)
  var expected = copy saved_in(asker).plans
  is_as_it_was = meddling is :look | :build_and_undo | :leave_and_return
  if replacement is some(new_plan) and is_as_it_was { expected[asked.name] = new_plan }

  asker.click(answer)
  expect saved_in(asker).plans == expected

  // A yes is either carried out or explained.
  expect asker.is_visible(css(".toast")) == (replacement is not none and not is_as_it_was)
}
