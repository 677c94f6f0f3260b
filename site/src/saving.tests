import random
import test_tabs { BrowserTab, css, open_blank_tab, open_tab, wait }
import ./rules/drafts { Draft, draft }
import ./steps {
  best_bills, build, drawn_pipes, dull_pipes, figures, load, open_empty_site, shown_plan, take_job,
}

with test_tabs

test "a reload keeps the house, its pipes and the power to undo" {
  tab = open_empty_site()
  build(tab, "parlor", "1A 1B")
  tab.click("Flip")
  build(tab, "bathroom", "2A")
  wait(10s)
  pipes = drawn_pipes(tab)
  tab.reload()
  expect drawn_pipes(tab) == pipes and tab.count(css(".room")) == 3
  for _ in 0..3 { tab.click("Undo") }
  tab.reload()
  expect tab.count(css(".room")) == 0
}

test "bricks upstairs are drawn, and outlast a reload and the undoing of a later move" {
  tab = open_empty_site()
  build(tab, "parlor", "1A 1B 2A 2B")
  tab.click("Brick up")
  tab.click("Brick up the doorway right of 2A")
  build(tab, "parlor", "1E")
  tab.reload()
  tab.click("Undo")
  expect tab.count(css(".room")) == 4 and tab.count(css(".doorway")) == 1
  expect tab.attribute(css(".bricked"), "transform") == "translate(224.0 -184.0)"
  tab.click("Undo")
  expect tab.count(css(".room")) == 4 and tab.count(css(".doorway")) == 2
}

test "a ring that's left in the pipes is found in the trap" {
  tab = open_tab("/")
  tab.click("Drop Mabel's ring")
  tab.reload()
  expect tab.is_visible("Mabel's ring is safe in the trap.") and tab.count(css(".ring")) == 2
  tab.click("Open the trap")
  tab.reload()
  expect not tab.is_visible("Open the trap")
}

test "two tabs build the same house, and chase the same ring" {
  first = open_empty_site()
  second = open_tab("/")
  build(first, "kitchen", "1A")
  build(second, "bedroom", "2A")
  expect first.count(css(".room")) == 2 and second.count(css(".room")) == 2
  first.click("Lose a ring")
  second.click("Open the trap")
  expect first.count(css(".banner")) == 0 and first.count(css(".ring")) == 1
}

test "a damaged save gives as much of the house as can stand" {
  tab = open_tab("/")
  tab.store(
    :local,
    "dollhouse",
    `{"plans":{"own_house":"k1Al-k1Al-w3Al"},"lost_rings":{"own_house":"3A"}}`,
  )
  tab.reload()
  expect tab.count(css(".room")) == 1 and tab.count(css(".banner")) == 0
  tab.store(:local, "dollhouse", "rubbish")
  tab.reload()
  expect tab.count(css(".room")) == 5
}

test "a damaged save's ring is forgotten, and doesn't hold up the building" {
  tab = open_tab("/")
  tab.store(:local, "dollhouse", `{"plans":{"own_house":"p1Al"},"lost_rings":{"own_house":"2A"}}`)
  build(tab, "kitchen", "2A")
  tab.reload()
  expect tab.count(css(".room")) == 2 and tab.is_visible("Drop Imani's ring")
}

test "a ring can be lost and found when the browser can't save" {
  tab = open_tab("/")
  tab.set_storage_full(each(true, false))
  tab.click("Drop Mabel's ring")
  tab.set_storage_full(true)
  tab.click("Skip to the trap")
  tab.click("Open the trap")
  tab.set_storage_full(false)
  build(tab, "parlor", "1A")
  tab.reload()
  expect tab.count(css(".room")) == 6 and tab.is_visible("Drop Mabel's ring")
}

test "a dialog that was already open can't take the house from around a lost ring" {
  (first, second) = (open_tab("/"), open_tab("/"))
  (button, answer) = each(("Start over", "Take it down"), ("Jobs", "Honeymoon Cottage"))
  first.click(button)
  second.click("Drop Mabel's ring")
  first.click(answer)
  expect first.count(css(".room")) == 5 and first.is_visible("Mabel's ring is safe in the trap.")
  expect first.has_text(css(".toast"), "Give it back first")
}

type Step = build | undo | lose_ring | recover_ring | reload | follow_link | go_home

// Each house here is a stack of kitchens on 1A, so a ring is lost from the top one.
data Tower { kitchens: Int = 1, has_lost_ring: Bool = false }

test "two tabs keep each house and its ring as a plain model does" {
  set_time_limit(240s)

  // A session takes seconds, so there are a few long ones in place of hundreds of generated ones.
  var dice = random.new(each(1, 2, 3))
  tabs = [open_empty_site(), open_tab("/")]
  build(tabs[0], "kitchen", "1A")
  var home = Tower {}, friends = Tower {}, is_home = true
  for _ in 0..40 {
    tab = tabs[dice.below(2)]
    step = Step.all[dice.below(Step.all.size)]
    if step == :follow_link { is_home = false }
    edit tower = if is_home { home } else { friends }
    match step {
      :build => if not tower.has_lost_ring and tower.kitchens < 4 {
        tower.kitchens += 1
        build(tab, "kitchen", "{tower.kitchens}A")
      }
      :undo => {
        tab.press("ctrl+z")
        if not tower.has_lost_ring { tower.kitchens = max(tower.kitchens - 1, 0) }
      }
      :lose_ring => {
        tab.press("r")
        tower.has_lost_ring = tower.kitchens > 0
      }
      :recover_ring => if tower.has_lost_ring {
        if tab.is_visible("Skip to the trap") { tab.click("Skip to the trap") }
        tab.click("Open the trap")
        tower.has_lost_ring = false
      }
      :reload => tab.reload()
      :follow_link => {
        tab.visit("/?house=k1Al-k2Al")
        if not tower.has_lost_ring {
          if tower.kitchens > 2 { tab.click("Replace it") }
          tower.kitchens = 2
        }
      }
      :go_home => if not tower.has_lost_ring {
        take_job(tab, "Your own dollhouse")
        is_home = true
      }
    }

    for shown in tabs {
      expect_tower(shown, if is_home { home } else { friends })
    }
  }
}

fn expect_tower(tab: BrowserTab, tower: Tower) {
  expect tab.count(css(".room")) == tower.kitchens and tab.count(css(".ring")) == tower.kitchens
  expect tab.count(css(".lost")) == if tower.has_lost_ring { 1 } else { 0 }
  if tower.has_lost_ring {
    owner = ["Agnes", "Imani", "Nell", "Tilly"][tower.kitchens - 1]
    expect tab.attribute(css(".lost .ring"), "data-owner") == owner
  }
}

const damage_notice = "Part of the house couldn't be restored."

fn open_saved(job: Job, plan: Str) -> BrowserTab {
  tab = open_blank_tab()
  load(tab, job, plan)
  tab.visit("/")
  tab
}

test "an unreadable move costs only itself, and there's a notice" {
  tab = open_saved(:own_house, "k1Bl-p1Cl-zzz-b1Dr")
  expect tab.count(css(".room")) == 3 and figures(tab)[0] == "20¢"
  expect tab.has_text(css(".toast"), damage_notice)
  build(tab, "parlor", "1A")
  tab.reload()
  expect tab.count(css(".room")) == 4 and tab.count(css(".toast")) == 0
}

test "a saved move that can't be made gets the notice too" {
  tab = open_saved(:own_house, "k1Al-k1Al-w3Al")
  expect tab.count(css(".room")) == 1 and tab.has_text(css(".toast"), damage_notice)
}

test "a saved refit of an empty plot is skipped, and the next is made" {
  tab = open_saved(:own_house, "k1Bl-rp1Cl-rb1Br")
  expect tab.texts(css(".remarks small")) == ["Mabel, bedroom 1B"]
  expect tab.attribute(css(".room"), "transform") == "translate(448.0 0.0) scale(-1 1)"
  expect drawn_pipes(tab) == [] and dull_pipes(tab).size == 10 and tab.count(css(".cap")) == 1
  expect figures(tab)[0] == "25¢" and tab.has_text(css(".toast"), damage_notice)
}

test "a saved knock through an outside wall is skipped, and the next is made" {
  tab = open_saved(:own_house, "k1Bl-p1Cl-x1B-d1C-d1B")
  expect tab.count(css(".room")) == 2 and tab.count(css(".doorway")) == 1
  expect figures(tab)[0] == "20¢" and tab.has_text(css(".toast"), damage_notice)
  expect shown_plan(tab) == "k1Bl-p1Cl-x1B-d1B"
}

type Arrival = on_load | by_jobs | from_another_tab

test "a saved house keeps every sound move, and has a notice exactly when it lost one" {
  set_time_limit(120s)
  seed = each(0..12)
  Draft { plan, sound } = draft(u64(seed), seed % 4)
  arrival = each(Arrival.all)
  tab = if arrival == :on_load { open_saved(:visit, plan) } else { open_tab("/") }
  if arrival == :from_another_tab { load(tab, :visit, plan) }
  if arrival == :by_jobs {
    load(tab, :own_house, show_home, others: [(:visit, plan)])
    take_job(tab, "A friend's dollhouse")
  }

  expect tab.count(css(".toast"), showing: damage_notice) == if plan == sound { 0 } else { 1 }
  expect shown_plan(tab) == sound
}

test "the notice waits for a player who's away, and is given once" {
  tab = open_saved(:own_house, "k1Bl-zzz")
  tab.hide()
  wait(10m)
  tab.show()
  expect tab.count(css(".toast"), showing: damage_notice) == 1
  for job in ["Honeymoon Cottage", "Your own dollhouse"] { take_job(tab, job) }

  expect tab.count(css(".toast"), showing: damage_notice) == 1
}

test "a save that can't be read at all has a notice, and an empty site has none" {
  tab = open_saved(:own_house, "")
  expect tab.count(css(".room")) == 0 and tab.count(css(".toast")) == 0
  tab.store(:local, "dollhouse", `{"plans":{"own_house":"k1Bl-p1`)
  tab.reload()
  expect tab.has_text(css(".toast"), "couldn't be restored")
}

test "a save with some of its fields missing keeps what it has" {
  tab = open_tab("/")
  tab.store(:local, "dollhouse", `{"best_bills":{"cottage":43}}`)
  expect tab.count(css(".room")) == 5 and tab.count(css(".toast")) == 0
  expect best_bills(tab) == ["Done for 43¢"]
}
