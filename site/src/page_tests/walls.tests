// The Wall tool.
import test_tabs { BrowserTab, css, wait }
import ./viewer {
  brightness, canvas, colors_in, drag, is_on, look, open_gray_table, open_table, press_times,
  shows_wall, take_down, tap,
}

with test_tabs

const under_the_sight: List<F64> = [140.0, 150.0, 160.0, 170.0, 180.0, 190.0, 200.0]

test "a wall is built and taken down with the keys alone, and shows in the ants' view too" {
  set_time_limit(120s)
  tab = open_table()
  tab.press("k")
  tab.press("w")
  wait(8s)
  expect is_on(tab, "Wall")
  expect not shows_wall(tab, 150.0, under_the_sight)

  tab.focus(canvas)
  tab.key_down("space")
  press_times(tab, "left", 5)
  tab.key_up("space")
  wait(9s)  // The beads that it moved may roll against it for a while.
  expect shows_wall(tab, 150.0, under_the_sight)

  tab.press("e")
  wait(1s)
  expect shows_wall(tab, 150.0, under_the_sight)

  tab.press("space")
  expect not shows_wall(tab, 150.0, under_the_sight)
}

test "a finger's wall is laid as it goes" {
  set_time_limit(120s)
  tab = open_table()
  tab.click("Pause")
  tab.click("Wall")
  wait(8s)
  tab.finger_down(canvas, 130.0, 100.0)
  tab.finger_move(canvas, 210.0, 100.0)
  wait(9s)
  expect shows_wall(tab, 100.0, under_the_sight)

  tab.finger_up()
  tab.finger_down(canvas, 170.0, 102.0)
  tab.finger_up()
  expect not shows_wall(tab, 100.0, under_the_sight)
}

test "a pin's scent is drawn only in its own pen" {
  set_time_limit(120s)
  tab = open_gray_table(:wall, after: 9s)
  drag(tab, (210.0, 2.0), (210.0, 298.0))
  wait(9s)
  look(tab)
  (left, right) = (colors_in(tab, (185.0, 160.0), 12), colors_in(tab, (222.0, 160.0), 12))

  tab.press("p")
  tap(tab, 228.0, 140.0)
  look(tab)
  expect colors_in(tab, (185.0, 160.0), 12) == left
  expect brightness(colors_in(tab, (222.0, 160.0), 12)) > brightness(right)

  tab.press("w")
  tap(tab, 210.0, 50.0)
  look(tab)
  expect colors_in(tab, (185.0, 160.0), 12) != left
}

const no_more = "No more wall. Take some down."

fn open_with_wall(width: Int = 420, height: Int = 484) -> BrowserTab {
  tab = open_table(width: width, height: height)
  tab.press("k")
  tab.press("w")
  wait(300ms)
  expect not tab.is_visible(take_down)

  drag(tab, (1.0, 100.0), (F64(width - 1), 100.0))
  wait(200ms)
  tab
}

test "a button takes all the walls down, and shows only while there are some for the Wall tool" {
  set_time_limit(120s)
  tab = open_with_wall()
  drag(tab, (300.0, 1.0), (300.0, 299.0))
  wait(15s)
  expect tab.is_visible(take_down) and shows_wall(tab, 100.0, under_the_sight)

  tab.click("Stir")
  expect not tab.is_visible(take_down)

  tab.click("Wall")
  tab.press_in(take_down, "enter")
  expect not shows_wall(tab, 100.0, under_the_sight) and not tab.is_visible(take_down)

  // The keys still work, though the button that had the focus is gone.
  tab.press("p")
  expect is_on(tab, "Pin")
}

test "the page says when the wall has run out, until some is taken down" {
  set_time_limit(120s)
  tab = open_with_wall()
  expect not tab.is_visible(no_more)

  tab.point_at(canvas, 30.0, 120.0)
  tab.pointer_down()
  for k in 1..16 {
    tab.point_at(canvas, if k % 2 == 0 { 30.0 } else { 390.0 }, 120.0 + F64(k) * 10.0)
  }

  tab.pointer_up()
  wait(200ms)
  expect tab.is_visible(no_more)

  tap(tab, 30.0, 120.0)
  wait(200ms)
  expect not tab.is_visible(no_more) and tab.is_visible(take_down)
}

test "a spill keeps the walls and the table while walls stand, and a reload keeps neither" {
  set_time_limit(120s)
  tab = open_with_wall()
  tab.resize(360, 484)
  tab.press("shift+n")
  wait(500ms)
  tab.resize(1000, 300)
  expect tab.texts(css(".counts"))[0].starts_with("1,653 beads · 482 ants")

  tab.resize(420, 484)
  wait(15s)
  expect shows_wall(tab, 100.0, under_the_sight)

  if each(true, false) { tab.reload() } else { tab.click(take_down) }
  tab.resize(1000, 300)
  tab.press("w")
  tab.press("shift+n")
  wait(500ms)
  expect not tab.is_visible(take_down) and tab.texts(css(".counts"))[0].starts_with("1,928 beads")
}
