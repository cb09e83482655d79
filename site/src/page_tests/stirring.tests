// The Stir tool.
import test_tabs { css, wait }
import ./viewer { canvas, colors_along, is_silver, look, open_table, percent_sorted, press_times }

with test_tabs

test "a drag stirs with a spoon, and spoils the sorting" {
  set_time_limit(120s)
  tab = open_table()
  tab.click("Hurry")
  wait(14s)
  tab.click("Pause")
  wait(1s)
  before = percent_sorted(tab)

  tab.point_at(canvas, 60.0, 80.0)
  tab.pointer_down()
  for (x, y) in [(360.0, 80.0), (60.0, 150.0), (360.0, 220.0), (200.0, 120.0)] {
    tab.point_at(canvas, x, y)
    wait(200ms)
  }

  // The handle runs down and to the right of the pointer.
  look(tab)
  expect colors_along(tab, (240.0, 150.0), (2.0, 1.5), 8).all(is_silver)

  tab.pointer_up()
  wait(4s)
  look(tab)
  expect not colors_along(tab, (240.0, 150.0), (2.0, 1.5), 8).any(is_silver)
  expect percent_sorted(tab) < before - 20
}

test "Space holds the spoon under the sight, until the table loses the focus" {
  set_time_limit(120s)
  tab = open_table()
  tab.press("k")
  wait(8s)
  expect not tab.is_visible(css(".sight"))

  tab.press_in(canvas, "up")
  tab.key_down("space")
  press_times(tab, "left", 3)
  wait(1s)
  sight = tab.bounding_box(css(".sight"))
  table_top = tab.bounding_box(canvas).y
  expect (sight.x + sight.width / 2.0).is_near(162.0, 1.0)
  expect (sight.y + sight.height / 2.0 - table_top).is_near(134.0, 1.0)

  // The handle runs down and to the right of the sight.
  look(tab)
  expect colors_along(tab, (202.0, 164.0), (2.0, 1.5), 8).all(is_silver)

  tab.press("?")
  wait(1s)
  look(tab)
  expect not colors_along(tab, (202.0, 164.0), (2.0, 1.5), 8).any(is_silver)
}
