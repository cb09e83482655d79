// The Pin tool.
import test_tabs { css, wait }
import ./viewer {
  brightness, canvas, colors_in, drag, has_one_pin, is_brass, look, open_table, press_times, tap,
}

with test_tabs

test "a bead is dragged to a corner and pinned, and a tap frees it" {
  set_time_limit(120s)
  tab = open_table()
  tab.click("Pause")
  expect tab.texts(css(".caption")) == ["Drag through the beads to stir them."]
  tab.click("Pin")
  expect tab.has_text(css(".caption"), "Tap a bead to pin it")

  wait(9s)
  drag(tab, (200.0, 150.0), (70.0, 70.0))
  wait(1s)
  look(tab)
  expect tab.count(css(".caption")) == 0
  brass_with_pin = colors_in(tab, (72.0, 46.0), 12).count(is_brass)
  light_with_scent = brightness(colors_in(tab, (42.0, 48.0), 12))

  tap(tab, 70.0, 70.0)
  look(tab)
  expect brass_with_pin > colors_in(tab, (72.0, 46.0), 12).count(is_brass) + 25
  expect light_with_scent > brightness(colors_in(tab, (42.0, 48.0), 12)) + 10
}

test "beads are pinned, dragged and freed with the keys alone" {
  set_time_limit(120s)
  tab = open_table(width: 1000, height: 300)
  tab.press("k")
  tab.press("p")
  wait(9s)
  tab.press_in(canvas, "space")
  wait(1s)
  expect has_one_pin(tab)

  press_times(tab, "left", 4)
  tab.key_down("space")
  press_times(tab, "left", 4)
  tab.key_up("space")
  wait(1s)
  expect tab.texts(css(".counts"))[0].ends_with(" · 2 pinned")

  // The second pin is where the drag ended, and the first is where it was.
  tab.press("space")
  wait(1s)
  expect has_one_pin(tab)
  press_times(tab, "right", 8)
  tab.press("space")
  wait(1s)
  expect tab.texts(css(".counts"))[0].ends_with(" carried")
}
