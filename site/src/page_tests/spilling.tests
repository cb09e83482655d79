// Spilling another jar, which nothing else may do.
import test_tabs { css, open_tab, wait }
import ./viewer {
  colors_along, drag, has_one_pin, is_green, is_jar, is_on, is_red, look, open_table,
  percent_sorted, shows_whole_table, tap, work_the_controls,
}

with test_tabs

test "another jar starts over, in its own colors" {
  set_time_limit(120s)
  tab = open_table()
  tab.click("Hurry")
  wait(10s)
  expect percent_sorted(tab) > 40

  tab.click("Pause")
  tab.click("Spill a jar")
  tab.click("Embers")
  wait(200ms)
  look(tab)
  expect percent_sorted(tab) == 0
  expect colors_along(tab, (135.0, 150.0), (0.0, 1.0), 130).any(is_jar)

  wait(7s)
  look(tab)
  seen = colors_along(tab, (100.0, 150.0), (2.0, 0.0), 100)
  expect seen.any(is_red) and not seen.any(is_green)
}

test "a spill keeps the tool and every setting, and shows the whole table" {
  set_time_limit(120s)
  tab = open_table()
  wait(200ms)
  tab.type("From islands to rivers", "10")
  for label in ["Hue", "Size", "Hurry", "Pin", "See as the ants do", "Zoom in"] { tab.click(label) }
  wait(200ms)
  expect not shows_whole_table(tab)

  tab.click("Spill a jar")
  tab.click("Embers")
  wait(500ms)
  expect ["Size", "Hurry", "Pin", "See as the ants do"].all(label => is_on(tab, label))
  expect tab.count(css("[aria-pressed=true]")) == 4 and tab.value("From islands to rivers") == "10"
  expect shows_whole_table(tab)
}

// A new world has no pins, so the pin shows that these are still the beads that were spilled.
test "nothing but a spill takes the beads away" {
  set_time_limit(480s)
  tab = open_table(width: 1000, height: 300)
  tab.click("Pin")
  wait(9s)
  drag(tab, (500.0, 100.0), (400.0, 100.0))
  wait(2s)
  expect has_one_pin(tab)

  work_the_controls(tab)
  for label in ["Slow", "Hurry", "Pause", "Play", "Stir"] {
    tab.click(label)
    wait(200ms)
  }

  drag(tab, (380.0, 100.0), (420.0, 100.0))
  wait(200ms)
  tab.click("Follow")
  tap(tab, 400.0, 100.0)
  wait(1s)
  tab.click("Let it go")
  for key in ["k", "k", "h", "h", "x"] {
    tab.press(key)
    wait(200ms)
  }

  wait(2s)
  expect has_one_pin(tab)

  tab.press("shift+n")
  wait(2s)
  expect not has_one_pin(tab)
}

// This is for the tested claim in play.stet, and will reach a control that's added later.
test "no run of clicks starts a world that wasn't asked for" {
  set_time_limit(120s)
  tab = open_tab("/")
  tab.set_frame_rate(10)
  tab.run_random_steps(80)
}

test "a spill while an ant is followed has as many beads as any other" {
  set_time_limit(120s)
  tab = open_table()
  tab.click("Follow")
  tap(tab, 210.0, 120.0)
  wait(200ms)
  expect tab.count(css(".thought")) == 1

  tab.press("shift+n")
  wait(500ms)
  tab.resize(1000, 300)
  expect tab.texts(css(".counts"))[0].starts_with("1,653 beads · 482 ants")
}
