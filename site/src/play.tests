// The page's tests of walls.
import test_tabs { BrowserTab, css, wait }
import ./viewer { brightness, canvas, colors_in, drag, is_wall, look, open_table, press_times, tap }

with test_tabs

// Says that a wall is seen to cross each of several columns of pixels, at about this height.
fn shows_wall(tab: BrowserTab, y: F64, columns: [F64]) -> Bool {
  look(tab)
  is_seen = columns.all(x => viewer.colors_along(tab, (x, y - 6.0), (0.0, 1.0), 13).any(is_wall))
  tab.set_gpu_drawing(false)
  is_seen
}

const under_the_sight: List<F64> = [140.0, 150.0, 160.0, 170.0, 180.0, 190.0, 200.0]

test "a wall is built and taken down with the keys alone, and shows in the ants' view too" {
  set_time_limit(120s)
  tab = open_table()
  tab.press("k")
  tab.press("w")
  wait(8s)
  expect tab.attribute("Wall", "aria-pressed") == "true"
  expect not shows_wall(tab, 150.0, under_the_sight)

  tab.focus(canvas)
  tab.key_down("space")
  press_times(tab, "left", 5)
  tab.key_up("space")
  wait(9s)  // The beads that it moved may roll against it for a while.
  expect shows_wall(tab, 150.0, under_the_sight)

  tab.press("e")
  wait(1s)
  expect shows_wall(tab, 150.0, under_the_sight)

  tab.press("space")
  expect not shows_wall(tab, 150.0, under_the_sight)
}

test "a finger's wall is laid as it goes" {
  set_time_limit(120s)
  tab = open_table()
  tab.click("Pause")
  tab.click("Wall")
  wait(8s)
  tab.finger_down(canvas, 130.0, 100.0)
  tab.finger_move(canvas, 210.0, 100.0)
  wait(9s)
  expect shows_wall(tab, 100.0, under_the_sight)

  tab.finger_up()
  tab.finger_down(canvas, 170.0, 102.0)
  tab.finger_up()
  expect not shows_wall(tab, 100.0, under_the_sight)
}

// To ants that notice nothing all is gray, and only a scent changes from frame to frame.
test "a pin's scent is drawn only in its own pen" {
  set_time_limit(120s)
  tab = open_table()
  for key in ["k", "1", "e", "w"] { tab.press(key) }
  wait(9s)
  drag(tab, (210.0, 2.0), (210.0, 298.0))
  wait(9s)
  look(tab)
  (left, right) = (colors_in(tab, (185.0, 160.0), 12), colors_in(tab, (222.0, 160.0), 12))

  tab.set_gpu_drawing(false)
  tab.press("p")
  tap(tab, 228.0, 140.0)
  look(tab)
  expect colors_in(tab, (185.0, 160.0), 12) == left
  expect brightness(colors_in(tab, (222.0, 160.0), 12)) > brightness(right)

  tab.set_gpu_drawing(false)
  tab.press("w")
  tap(tab, 210.0, 50.0)
  look(tab)
  expect colors_in(tab, (185.0, 160.0), 12) != left
}
