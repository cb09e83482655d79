// The figures and the graph above the table.
import test_tabs { BrowserTab, css, wait }
import ./viewer { drag, has_one_pin, open_table, percent_sorted, tap }

with test_tabs

test "the readout follows the sorting, and starts again when the ants notice another trait" {
  set_time_limit(120s)
  tab = open_table()
  wait(6s)
  expect percent_sorted(tab) < 10

  tab.click("Hurry")
  wait(12s)
  expect percent_sorted(tab) > 60

  tab.click("Pause")
  tab.click("Hue")
  tab.click("Size")
  wait(2s)
  expect tab.texts(css("[aria-label='What the ants notice'] [aria-pressed=true]")) == ["Size"]
  expect percent_sorted(tab) < 35

  tab.click("Hurry")
  wait(12s)
  expect percent_sorted(tab) > 70
}

test "a full window has thousands of ants, which pick nothing up while they're paused" {
  set_time_limit(120s)

  // This makes a table of 161 by 93 cells.
  tab = open_table(width: 1200, height: 708)
  tab.click("Pause")
  wait(7s)
  expect tab.texts(css(".counts")) == ["7,187 beads · 2,096 ants · 0 carried"]

  tab.click("Play")
  wait(7s)
  expect tab.texts(css(".counts"))[0].starts_with("7,187 beads · 2,096 ants · 1,")
}

test "the readout counts the pins" {
  set_time_limit(120s)
  tab = open_table(width: 1000, height: 300)
  tab.click("Pin")
  tab.click("Pause")
  wait(9s)
  tap(tab, 400.0, 100.0)
  tap(tab, 600.0, 100.0)
  wait(2s)
  expect tab.texts(css(".counts"))[0].ends_with("0 carried · 2 pinned")
}

// With no trait noticed, a bead is well placed if it has nine neighbors, and a narrow pen has few.
test "the readout follows at once when a wall between two pens comes down" {
  set_time_limit(120s)
  tab = open_table()
  for key in ["k", "1", "w"] { tab.press(key) }
  wait(9s)
  for k in 0..8 {
    drag(tab, (1.0, 100.0 + F64(k) * 11.0), (419.0, 100.0 + F64(k) * 11.0))
  }

  wait(15s)
  tab.set_frame_rate(60)
  for y in [122.0, 155.0] {
    walled = percent_sorted(tab)
    tap(tab, 210.0, y)
    wait(50ms)
    expect percent_sorted(tab) > walled
  }
}

// A pinned bead fits its own scent, and for a moment it's the only one on the table.
test "a table with a pin doesn't read as sorted while its beads are in the air" {
  set_time_limit(120s)
  tab = open_table(width: 1000, height: 300)
  tab.press("p")
  tab.press("k")
  wait(9s)
  tap(tab, 500.0, 100.0)
  for _ in 0..5 {
    tab.press("x")
    wait(500ms)
    expect percent_sorted(tab) < 5
  }

  expect has_one_pin(tab)
}

// The percentages on the graph, oldest first.
fn readings(tab: BrowserTab) -> List<Int> {
  points = tab.attribute(css("polyline"), "points") else panic("there's a graph")
  points.split(' ').list().map(point => 100 - (point.cut(',').1?.to_int() else panic("{point}")))
}

test "the graph has a reading a second, keeps the latest 120, and starts again at a spill" {
  set_time_limit(120s)
  tab = open_table()
  wait(100500ms)
  early = readings(tab)
  wait(50s)
  late = readings(tab)
  expect early.size == 101 and late.size == 120
  expect late[..70] == early[31..] and late.last() == percent_sorted(tab)

  tab.press("shift+n")
  wait(2500ms)
  expect readings(tab).size == 3
}
