// Moving the view.
import test_tabs { open_tab, wait }
import ./viewer { canvas, colors_along, is_slate, is_walnut, look, open_table, shows_whole_table }

with test_tabs

test "the wheel and the buttons zoom in, until the rim is out of sight" {
  set_time_limit(120s)
  tab = open_table()
  tab.click("Pause")
  tab.point_at(canvas, 330.0, 150.0)
  tab.scroll_by(canvas, 0.0, -300.0)
  tab.click("Zoom in")
  look(tab)
  expect colors_along(tab, (320.0, 0.0), (0.0, 2.0), 10).all(is_slate)

  tab.click("Show all")
  look(tab)
  expect colors_along(tab, (320.0, 0.0), (0.0, 2.0), 10).any(is_walnut)
}

test "a pinch zooms without stirring, even if one finger lingers" {
  set_time_limit(120s)
  tab = open_table()
  tab.finger_down(canvas, 190.0, 100.0)
  tab.finger_down(canvas, 230.0, 100.0, finger: 2)
  tab.finger_move(canvas, 300.0, 100.0, finger: 2)
  tab.finger_up(finger: 2)
  tab.finger_move(canvas, 120.0, 100.0)
  tab.finger_up()
  wait(200ms)
  expect not shows_whole_table(tab)
  expect tab.is_visible("Drag through the beads to stir them.")

  tab.finger_down(canvas, 190.0, 100.0)
  tab.finger_move(canvas, 120.0, 100.0)
  wait(200ms)
  expect not tab.is_visible("Drag through the beads to stir them.")
}

test "the keys still zoom after a button or the slider is used" {
  tab = open_tab("/")
  tab.click("Pin")
  tab.press("+")
  expect not shows_whole_table(tab)

  tab.press_in("From islands to rivers", "escape")
  expect shows_whole_table(tab)
}

test "while Help is open, the first Escape only closes it, and the second shows the whole table" {
  set_time_limit(120s)
  tab = open_table()
  for key in ["+", "?"] { tab.press(key) }
  expect tab.is_visible("Nobody is in charge")

  tab.press("escape")
  expect not tab.is_visible("Nobody is in charge") and not shows_whole_table(tab)

  tab.press("escape")
  expect shows_whole_table(tab)
}
