import test_tabs { BrowserTab, css, open_blank_tab, open_tab, wait }
import ./steps { build, drawn_pipes, open_empty_site }

with test_tabs

const on_finger = "translate(493.0 -228.0)"
const in_trap = "translate(560.0 130.0)"

// Clara's kitchen is over Ottilie's bathroom, and drains down its left wall.
fn open_claras_kitchen() -> BrowserTab {
  tab = open_empty_site()
  build(tab, "bathroom", "1C")
  build(tab, "kitchen", "2C")
  tab
}

fn claras_ring(tab: BrowserTab) -> Text? { tab.attribute(css("[data-owner=Clara]"), "transform") }

fn numbers_in(text: Text?) -> List<F64> {
  spaced = (text else "").replace("translate(", "").replace(")", "").replace("L", " ")
  spaced.words().list().filter_map(word => word.to_float())
}

// A point is on a line if going by way of it makes the line no longer.
fn is_on_a_pipe(point: [F64], pipes: [Text]) -> Bool {
  pipes.map(pipe => numbers_in(pipe)).any(ends => {
    gap(ends[..2], point) + gap(point, ends[2..]) < gap(ends[..2], ends[2..]) + 0.1
  })
}

fn gap(a: [F64], b: [F64]) -> F64 { (a[0] - b[0]).hypot(a[1] - b[1]) }

test "the ring stays in the pipes, only falls, and is followed to the trap" {
  set_time_limit(120s)
  tab = open_claras_kitchen()
  tab.click("Drop Clara's ring")
  expect tab.texts(css(".banner p")) == ["Clara's ring is slipping down the plughole."]
  pipes = drawn_pipes(tab)
  var commentary = List<Text>(), last_y = -1000.0
  wait(2.3s)
  for _ in 0..50 {
    wait(100ms)
    ring = numbers_in(claras_ring(tab))
    expect tab.count(css(".ring")) == 2 and ring[1] >= last_y
    expect is_on_a_pipe(ring, pipes) or (ring[0] == 560.0 and 98.0 <= ring[1] <= 130.0)
    last_y = ring[1]

    seen = numbers_in(tab.attribute(css(".picture"), "viewBox"))
    expect seen[2] == 380.0 and gap(ring, [seen[0] + 190.0, seen[1] + 150.0]) < 40.0
    words = tab.texts(css(".banner p"))[0]
    if commentary.last() != words { commentary.push(words) }
  }

  expect claras_ring(tab) == in_trap
  expect commentary == [
    "Clara's ring is tinkling over Ottilie's bathroom.",
    "Clara's ring is rattling down the wall of Ottilie's bathroom.",
    "Clara's ring is rolling along under the house.",
    "Clara's ring is safe in the trap.",
  ]
}

test "opening the trap gives the ring back, and it can be lost again" {
  tab = open_claras_kitchen()
  for _ in 0..2 {
    expect claras_ring(tab) == on_finger
    tab.click("Lose a ring")
    expect not tab.is_visible("Open the trap")
    tab.click("Skip to the trap")
    wait(1s)
    expect claras_ring(tab) == in_trap
    tab.click("Open the trap")
    expect tab.has_text(css(".speech"), "My ring!")
  }

  wait(6s)
  expect claras_ring(tab) == on_finger and not tab.has_text(css(".speech"), "My ring!")
  expect numbers_in(tab.attribute(css(".picture"), "viewBox"))[2] == 1260.0
}

test "nothing can be built, undone or dropped while a ring is lost" {
  tab = open_claras_kitchen()
  expect tab.count(css(".hotspot")) == 7
  tab.click("Drop Ottilie's ring")
  expect tab.count(css(".hotspot")) == 0 and claras_ring(tab) == on_finger
  for button in ["Undo", "Start over", "Lose a ring"] { expect tab.is_disabled(button) }
}

test "a sink that's out of order can't take a ring" {
  tab = open_empty_site()
  build(tab, "parlor", "1A 1B 1C 1D 1E")
  build(tab, "kitchen", "2C")
  expect claras_ring(tab) == on_finger
  expect tab.is_disabled("Lose a ring") and not tab.is_visible("Drop Clara's ring")
}

test "the camera holds still for someone who asks for less motion" {
  tab = open_blank_tab()
  tab.set_reduced_motion(true)
  tab.visit("/")
  before = tab.attribute(css(".picture"), "viewBox")
  tab.click("Lose a ring")
  wait(15s)
  expect claras_ring(tab) == in_trap and tab.attribute(css(".picture"), "viewBox") == before
}

test "water marks the way from the ring's own sink" {
  tab = open_claras_kitchen()
  tab.click("Drop Clara's ring")
  way = tab.attribute(css(".water"), "points") else ""
  expect way.starts_with("504.0 -176.0")
    and way.contains("448.0 -66.0")
    and way.ends_with("560.0 98.0")
}

test "a bathroom's water starts under its sink, and not its bath" {
  tab = open_empty_site()
  build(tab, "bathroom", "1A")
  tab.click("Flip")
  build(tab, "bathroom", "1B")
  (doll, drain) = each(("Agnes", "56.0 8.0,"), ("Mabel", "392.0 8.0,"))
  tab.click("Drop {doll}'s ring")
  expect (tab.attribute(css(".water"), "points") else "").starts_with(drain)
}

test "a flipped room's ring is on its doll's finger" {
  tab = open_empty_site()
  tab.click("Flip")
  build(tab, "bathroom", "1B")
  expect tab.attribute(css(".ring"), "transform") == "translate(403.0 -44.0)"
}

test "Lose a ring takes the highest sink that works, and the first built of two on a storey" {
  (plan, doll) =
    each(("k1Dl-k1Bl", "Posy"), ("k1Bl-k1Dl", "Mabel"), ("k1Al-p1Bl-p1Cl-p1Dl-p1El-k2Cl", "Agnes"))
  tab = open_tab("/?house={plan}")
  tab.click("Lose a ring")
  expect tab.attribute(css(".lost .ring"), "data-owner") == doll
}
