// The settings, which change how the ants sort and never move a bead.
import test_tabs { wait }
import ./viewer {
  colors_along, is_blue, is_red, look, open_table, percent_sorted, work_the_controls,
}

with test_tabs

// Through the ants' eyes nothing glitters, so a paused table looks just the same from frame to
// frame.
test "the controls leave every bead where it was, and in its own color" {
  set_time_limit(480s)
  tab = open_table()
  tab.click("Pause")
  tab.click("See as the ants do")
  wait(20s)
  look(tab)
  before = colors_along(tab, (150.0, 150.0), (2.0, 0.0), 60)
  expect before.any(is_red) and before.any(is_blue)

  tab.resize(600, 400)
  wait(200ms)
  tab.resize(420, 484)
  work_the_controls(tab)
  wait(20s)
  look(tab)
  expect colors_along(tab, (150.0, 150.0), (2.0, 0.0), 60) == before
}

test "the slider makes the ants keener, so that they sort a spill sooner" {
  set_time_limit(120s)
  tab = open_table(width: 800, height: 600)
  percents = ["0", "10"].map(keenness => {
    tab.type("From islands to rivers", keenness)
    tab.click("Spill a jar")
    tab.click("Rainbow")
    wait(25s)
    percent_sorted(tab)
  })

  expect percents[1] > percents[0] + 7
}
