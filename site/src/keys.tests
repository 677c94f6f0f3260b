import test_tabs { BrowserTab, css, open_tab }
import ./steps { figures, open_empty_site, shown_plan }

with test_tabs

test "the keys choose, flip and undo" {
  tab = open_empty_site()
  for i, kind in ["bathroom", "kitchen", "parlor", "bedroom"] {
    tab.press("{i + 1}")
    expect tab.attribute(kind, "aria-pressed") == "true"
  }

  tab.press("2")
  tab.press("f")
  tab.click("Build on 1A")
  expect tab.texts(css(".figures dd"))[0] == "24¢"
  tab.press("b")
  expect tab.has_text(css(".banner"), "There's no doorway to brick up.")
  tab.press("ctrl+z")
  tab.press("ctrl+z")
  expect tab.count(css(".room")) == 0
}

test "keys can't take the pipes from around a lost ring, or drop it again" {
  tab = open_empty_site()
  tab.click("Build on 1A")
  tab.press("r")
  tab.click("Skip to the trap")
  tab.press("ctrl+z")
  tab.press("r")
  expect tab.count(css(".room")) == 1 and tab.is_visible("Agnes's ring is safe in the trap.")
}

test "the handbook gives the prices and the keys" {
  tab = open_empty_site()
  tab.click("Help")
  expect tab.has_text(css("dialog"), "10¢ to go down a wall")
    and tab.count(css("kbd.shortcut")) == 10
  expect tab.has_text(css("dialog"), "5¢ plus any new pipe")
    and tab.has_text(css("dialog"), "runs dry")
  expect tab.has_text(css("dialog"), "Press Knock through and pick a bricked wall")
    and tab.has_text(css("dialog"), "can't open a wall that has a pipe in it")
  tab.click("Close")
  expect tab.count(css("dialog")) == 0
}

test "the key for a room that has run out leaves the choice alone" {
  tab = open_tab("/")
  tab.store(:local, "dollhouse", `{"job":"cottage","plans":{"cottage":"w1Bl"}}`)
  tab.press("4")
  tab.press("1")
  expect tab.attribute("bedroom", "aria-pressed") == "true"
}

test "each key does what its button does, and nothing while that's disabled" {
  plan = each("", "w1Bl", "k1Bl-p1Cl", "b1Bl-w1Cl", "w1Bl-k1Cl-p2Bl-b2Cl")
  (typist, clicker) = (open_tab("/"), open_tab("/", browser: "other"))
  for tab in [typist, clicker] {
    tab.store(:local, "dollhouse", `{"job":"cottage","plans":{"cottage":"` + plan + `"}}`)
  }

  controls = [
    ("b", "Brick up"), ("4", "bedroom"), ("3", "parlor"), ("2", "kitchen"), ("1", "bathroom"),
    ("e", "Refit"), ("4", "bedroom"), ("1", "bathroom"), ("e", "Refit"), ("e", "Refit"),
    ("k", "Knock through"), ("k", "Knock through"), ("e", "Refit"), ("k", "Knock through"),
    ("f", "Flip"), ("ctrl+z", "Undo"), ("r", "Lose a ring"),
  ]

  // The second time round, a ring may be lost.
  for _ in 0..2 {
    for (key, button) in controls {
      typist.press(key)
      if not clicker.is_disabled(button) { clicker.click(button) }
      expect typist.screen() == clicker.screen()
      expect typist.count(css(".flipped")) == clicker.count(css(".flipped"))
    }
  }
}

// Presses a key, such as "enter" or "ctrl+z", and lets go of it after eight repeats.
fn hold(tab: BrowserTab, chord: Str) {
  held = chord.split('+').list()
  for key in held { tab.key_down(key) }
  for _ in 0..8 { tab.key_repeat(held[held.size - 1]) }
  for key in held.reversed() { tab.key_up(key) }
}

test "Ctrl+Z undoes one move however long it's held, and quick presses all count" {
  tab = open_tab("/")
  hold(tab, "ctrl+z")
  for _ in 0..2 {
    expect tab.count(css(".room")) == 4 and figures(tab)[0] == "20¢"
    tab.reload()
  }

  tab.press("ctrl+z")
  tab.press("ctrl+z")
  expect tab.count(css(".room")) == 2
}

test "Enter held on a room refits it once" {
  tab = open_tab("/")
  tab.click("Refit")
  tab.focus("Refit 2B")
  hold(tab, "enter")
  expect figures(tab)[0] == "116¢" and shown_plan(tab).ends_with("-w2Cr-rw2Bl")
}
