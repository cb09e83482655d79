// A GPU that's missing, or lost for a while.
import test_tabs { becomes_true, css, open_tab, wait }
import ../hand { Tool }
import ./viewer {
  canvas, colors_along, colors_in, differ, drag, has_no_pin, has_one_pin, is_brass, is_wall,
  is_walnut, look, look_across, open_gray_table, open_still_table, open_table, percent_sorted,
  shows_wall, tap,
}

with test_tabs

const waiting = "Waiting for the GPU. Your table is kept."
const no_webgpu = "This page needs WebGPU."

test "a browser without WebGPU is told so" {
  tab = open_tab("/")
  for _ in 0..5 {
    expect tab.texts(css(".caption")) == ["This page needs WebGPU."]
    wait(3s)
  }
}

test "the sorting survives the loss of the GPU" {
  set_time_limit(120s)
  tab = open_table()
  tab.click("Hurry")
  wait(12s)
  tab.lose_gpu(missing_for: 1s)
  wait(4s)
  look(tab)
  expect percent_sorted(tab) > 60
  expect colors_along(tab, (320.0, 0.0), (0.0, 2.0), 10).any(is_walnut)
}

// The beads that it compares are out of reach of the pin's scent.
test "while the GPU is lost the page says to wait, and then the table is as it was" {
  set_time_limit(480s)
  tab = open_gray_table(:pin, after: 9s)
  tap(tab, 320.0, 150.0)
  tab.press("w")
  drag(tab, (120.0, 50.0), (120.0, 250.0))
  wait(15s)
  look(tab)
  before = colors_along(tab, (60.0, 150.0), (2.0, 0.0), 60)
  pin = colors_in(tab, (315.0, 125.0), 20).map(is_brass)
  expect before.any(is_wall) and pin.has(true) and not tab.is_visible(waiting)

  tab.lose_gpu(missing_for: 5s)
  wait(3s)
  expect tab.is_visible(waiting) and not tab.is_visible(no_webgpu)

  wait(4s)
  look(tab)
  expect tab.count(css(".caption")) == 0
  expect colors_along(tab, (60.0, 150.0), (2.0, 0.0), 60) == before
  expect colors_in(tab, (315.0, 125.0), 20).map(is_brass) == pin
}

// The page looks for the GPU every two seconds, so these end before, between and long after its
// tries.
test "however long and often the GPU is lost, the page says to wait for just that long" {
  set_time_limit(480s)
  tab = open_table()
  tab.press("k")
  wait(1s)
  for quarters in [each(1, 7, 9, 20, 240), each(3, 30)] {
    tab.lose_gpu(missing_for: 250ms * quarters)
    for _ in 0..quarters {
      wait(125ms)
      expect tab.texts(css(".caption")) == [waiting]
      wait(125ms)
    }

    expect becomes_true(2500ms, () => not tab.is_visible(waiting))
    expect tab.texts(css(".caption")) == [Tool.stir.hint]
  }
}

test "a drag that ends while the GPU is lost lets go of its bead" {
  set_time_limit(120s)
  tab = open_table(width: 1000, height: 300)
  tab.click("Pin")
  tab.click("Pause")
  wait(9s)
  tab.point_at(canvas, 400.0, 100.0)
  tab.pointer_down()
  tab.point_at(canvas, 420.0, 100.0)
  wait(200ms)

  tab.lose_gpu(missing_for: 1s)
  wait(500ms)
  tab.pointer_up()

  // The viewer can't see what this would pin.
  tap(tab, 500.0, 100.0)
  wait(4s)
  expect has_one_pin(tab)

  drag(tab, (600.0, 100.0), (620.0, 100.0))
  wait(2s)
  expect tab.texts(css(".counts"))[0].ends_with(" · 2 pinned")
}

test "a shake that's asked for while the GPU is lost does nothing, then or later" {
  set_time_limit(120s)
  tab = open_still_table()
  before = look_across(tab)
  tab.lose_gpu(missing_for: 1s)
  wait(500ms)
  tab.press("x")
  tab.click("Spill a jar")
  tab.click("Shake the table")
  wait(8s)
  expect look_across(tab) == before

  tab.press("x")
  expect differ(look_across(tab), before)
}

test "a spill that's asked for while the GPU is lost replaces the table, and keeps its wall" {
  set_time_limit(120s)
  tab = open_gray_table(:pin, after: 9s)
  tap(tab, 320.0, 150.0)
  wait(200ms)
  tab.press("w")
  drag(tab, (100.0, 100.0), (220.0, 100.0))
  wait(2s)
  tab.resize(1000, 300)
  expect has_one_pin(tab)

  tab.lose_gpu(missing_for: 5s)
  wait(1s)
  tab.press("shift+n")
  expect becomes_true(8s, () => not tab.is_visible(waiting))
  wait(200ms)
  expect has_no_pin(tab) and percent_sorted(tab) == 0

  tab.resize(420, 484)
  wait(15s)
  expect shows_wall(tab, 100.0, [110.0, 160.0, 210.0])
}
