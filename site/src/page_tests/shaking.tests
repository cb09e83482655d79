// Shaking the table.
import test_tabs { BrowserTab, css, wait }
import ../hand { Tool }
import ./viewer {
  canvas, colors_along, differ, has_no_pin, has_one_pin, is_on, is_ring, is_walnut, look,
  look_across, open_still_table, open_table, percent_sorted, tap,
}

with test_tabs

const shake = "Shake the table"

// Two seconds is longer than any flight, so the table is still by then unless it's shaken again.
fn expect_one_shake_while_held(tab: BrowserTab, key: Str) {
  before = look_across(tab)
  tab.key_down(key)
  for _ in 0..10 {
    wait(200ms)
    tab.key_repeat(key)
  }

  tab.key_up(key)
  after = look_across(tab)
  wait(5s)
  expect differ(before, after) and look_across(tab) == after
}

test "on a phone, the menu shakes the table, and the beads are seen to move" {
  set_time_limit(120s)
  tab = open_still_table(width: 360, height: 640)
  before = look_across(tab)
  tab.click("Spill a jar")
  (item, rule) = (tab.bounding_box(shake), tab.bounding_box(css("[role=menu] hr")))
  expect item.x >= 0.0 and item.x + item.width <= 360.0 and item.y + item.height <= 640.0
  expect 0.0 < tab.bounding_box("Peacock").y < rule.y < item.y

  tab.click(shake)
  wait(100ms)
  flying = look_across(tab)
  wait(4700ms)
  after = look_across(tab)
  expect differ(before, flying) and differ(flying, after) and differ(before, after)

  table_box = tab.bounding_box(canvas)
  expect (table_box.width, table_box.height) == (360.0, 456.0)
}

test "a held x shakes once, and the followed ant, the view, the settings and the graph carry on" {
  set_time_limit(120s)
  tab = open_table()
  for key in ["2", "e", "f", "h"] { tab.press(key) }
  wait(12s)
  tab.press("k")
  tap(tab, 30.0, 20.0)
  wait(10s)

  // The ant is in a corner, and its ring overlaps the rim, where no bead can change a pixel.
  look(tab)
  framing = colors_along(tab, (65.0, 4.0), (0.0, 1.0), 22)
  expect framing.any(is_ring) and framing.any(is_walnut)

  pressed = tab.texts(css("[aria-pressed=true]"))
  graph = tab.attribute(css("polyline"), "points") else panic("there's a graph")
  expect percent_sorted(tab) > 30 and pressed.has("Size")

  expect_one_shake_while_held(tab, "x")
  expect percent_sorted(tab) < 5 and tab.has_text(css(".thought"), "Let it go")
  expect tab.texts(css("[aria-pressed=true]")) == pressed
  expect is_on(tab, "Pause")
  expect (tab.attribute(css("polyline"), "points") else "").starts_with(graph + " ")

  look(tab)
  expect colors_along(tab, (65.0, 4.0), (0.0, 1.0), 22) == framing
}

// Space isn't tried, since it only presses a button as it's let go.
test "a key that's held down in the open menu shakes once too" {
  set_time_limit(120s)
  tab = open_still_table()
  tab.press_in("Spill a jar", "enter")
  tab.press("end")
  expect_one_shake_while_held(tab, each("x", "enter"))
}

test "a shake works with any tool, and isn't taken for a try of it" {
  set_time_limit(120s)
  tab = open_still_table()
  for tool in Tool.all {
    tab.click(tool.label)
    before = look_across(tab)
    tab.press("x")
    wait(2s)
    expect differ(before, look_across(tab)) and tab.is_visible(tool.hint)
  }
}

test "a pin's drag goes on through a shake" {
  set_time_limit(120s)
  tab = open_table(width: 1000, height: 300)
  tab.press("p")
  tab.press("k")
  wait(9s)
  tab.point_at(canvas, 500.0, 100.0)
  tab.pointer_down()
  tab.point_at(canvas, 480.0, 100.0)
  wait(200ms)
  tab.press("x")
  wait(2s)
  tab.point_at(canvas, 400.0, 100.0)
  tab.pointer_up()
  wait(2s)
  expect has_one_pin(tab)

  tap(tab, 400.0, 100.0)
  wait(2s)
  expect has_no_pin(tab)
}
