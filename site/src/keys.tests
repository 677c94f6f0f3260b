import test_tabs { BrowserTab, css, open_tab, wait }
import ./steps { figures, load, open_empty_site, saved_in, shown_plan }

with test_tabs

test "the keys choose, flip and undo" {
  tab = open_empty_site()
  for i, kind in ["bathroom", "kitchen", "parlor", "bedroom"] {
    tab.press("{i + 1}")
    expect tab.attribute(kind, "aria-pressed") == "true"
  }

  tab.press("2")
  tab.press("f")
  tab.click("Build on 1A")
  expect figures(tab)[0] == "24¢"
  tab.press("b")
  expect tab.has_text(css(".banner"), "There's no doorway to brick up.")
  tab.press("ctrl+z")
  tab.press("ctrl+z")
  expect tab.count(css(".room")) == 0
}

test "keys can't take the pipes from around a lost ring, or drop it again" {
  tab = open_empty_site()
  tab.click("Build on 1A")
  tab.press("r")
  tab.click("Skip to the trap")
  tab.press("ctrl+z")
  tab.press("r")
  expect tab.count(css(".room")) == 1 and tab.is_visible("Agnes's ring is safe in the trap.")
}

test "the handbook gives the prices and the keys" {
  tab = open_empty_site()
  tab.click("Help")
  expect tab.has_text(css("dialog"), "10¢ to go down a wall")
    and tab.count(css("kbd.shortcut")) == 10
  expect tab.has_text(css("dialog"), "5¢ plus any new pipe")
    and tab.has_text(css("dialog"), "runs dry")
  expect tab.has_text(css("dialog"), "Press Knock through and pick a bricked wall")
    and tab.has_text(css("dialog"), "can't open a wall that has a pipe in it")
  tab.click("Close")
  expect tab.count(css("dialog")) == 0
}

test "the key for a room that has run out leaves the choice alone" {
  tab = open_tab("/")
  load(tab, :cottage, "w1Bl")
  tab.press("4")
  tab.press("1")
  expect tab.attribute("bedroom", "aria-pressed") == "true"
}

test "each key does what its button does, and nothing while that's disabled" {
  plan = each("", "w1Bl", "k1Bl-p1Cl", "b1Bl-w1Cl", "w1Bl-k1Cl-p2Bl-b2Cl")
  (typist, clicker) = (open_tab("/"), open_tab("/", browser: "other"))
  for tab in [typist, clicker] { load(tab, :cottage, plan) }

  controls = [
    ("b", "Brick up"), ("4", "bedroom"), ("3", "parlor"), ("2", "kitchen"), ("1", "bathroom"),
    ("e", "Refit"), ("4", "bedroom"), ("1", "bathroom"), ("e", "Refit"), ("e", "Refit"),
    ("k", "Knock through"), ("k", "Knock through"), ("e", "Refit"), ("k", "Knock through"),
    ("f", "Flip"), ("ctrl+z", "Undo"), ("r", "Lose a ring"),
  ]

  // The second time round, a ring may be lost.
  for _ in 0..2 {
    for (key, button) in controls {
      typist.press(key)
      if not clicker.is_disabled(button) { clicker.click(button) }
      expect typist.screen() == clicker.screen()
      expect typist.count(css(".flipped")) == clicker.count(css(".flipped"))
    }
  }
}

// Presses a key, such as "enter" or "ctrl+z", and lets go of it after it has repeated.
fn hold(tab: BrowserTab, chord: Str, repeats: Int = 8) {
  held = chord.split('+').list()
  for key in held { tab.key_down(key) }
  for _ in 0..repeats { tab.key_repeat(held[held.size - 1]) }
  for key in held.reversed() { tab.key_up(key) }
}

test "Ctrl+Z undoes one move however long it's held, and quick presses all count" {
  tab = open_tab("/")
  hold(tab, "ctrl+z")
  for _ in 0..2 {
    expect tab.count(css(".room")) == 4 and figures(tab)[0] == "20¢"
    tab.reload()
  }

  tab.press("ctrl+z")
  tab.press("ctrl+z")
  expect tab.count(css(".room")) == 2
}

test "Enter held on a room refits it once" {
  tab = open_tab("/")
  tab.click("Refit")
  tab.focus("Refit 2B")
  hold(tab, "enter")
  expect figures(tab)[0] == "116¢" and shown_plan(tab).ends_with("-w2Cr-rw2Bl")
}

// Two players with the same house, which has a wall to knock through and a doorway to brick up.
fn open_twins() -> (BrowserTab, BrowserTab) {
  address = "/?house=k1Bl-p1Cl-b1Dr-x1C"
  (open_tab(address), open_tab(address, browser: "other"))
}

fn expect_alike(one: BrowserTab, other: BrowserTab) {
  expect one.screen() == other.screen() and saved_in(one) == saved_in(other)
  expect one.count(css(".flipped")) == other.count(css(".flipped"))
}

// Nine presses of Flip would look like one, so this tries an even number too.
test "holding any shortcut does just what pressing it does" {
  chord = each(commands.map(command => command.keys.replace("mod", "ctrl")))
  (holder, presser) = open_twins()
  for repeats in [1, 8] {
    hold(holder, chord, repeats: repeats)
    presser.press(chord)
    expect_alike(holder, presser)
  }
}

test "holding Enter or Space on any control does just what pressing it does" {
  set_time_limit(120s)
  (tool, control) = each<(Text, Text)>(
    ("1", "Build on 1A"),
    ("1", "Drop Mabel's ring"),
    ("e", "Refit 1C"),
    ("b", "Brick up the doorway right of 1B"),
    ("k", "Knock through the wall right of 1C"),
    ("1", "Flip"),
    ("1", "Refit"),
    ("1", "Undo"),
    ("1", "Start over"),
    ("1", "Lose a ring"),
    ("r", "Skip to the trap"),
  )
  key = each("enter", "space")
  (holder, presser) = open_twins()
  for tab in [holder, presser] {
    tab.resize(390, 400)
    tab.press(tool)
    tab.focus(control)
  }

  hold(holder, key, repeats: 3)
  presser.press(key)
  expect_alike(holder, presser)

  // The rest of the press doesn't scroll the page, either.
  wait(500ms)
  expect holder.bounding_box(css(".stage")) == presser.bounding_box(css(".stage"))
}

test "Tab and the keys that scroll still repeat" {
  (holder, presser) = open_twins()
  key = each("tab", "down", "space")
  for tab in [holder, presser] {
    tab.resize(390, 200)
    tab.press_in("Knock through", "enter")
    tab.press_in("Knock through the wall right of 1C", "space")
  }

  start = holder.bounding_box(css(":focus"))
  hold(holder, key, repeats: 1)
  for _ in 0..2 { presser.press(key) }
  wait(1s)
  reached = holder.bounding_box(css(":focus"))
  expect reached != start and reached == presser.bounding_box(css(":focus"))
}
