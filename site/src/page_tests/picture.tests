// What's drawn on the table.
import test_tabs { wait }
import ./viewer {
  colors_along, colors_in, is_ant, is_blue, is_green, is_red, is_slate, is_walnut, look, open_table,
}

with test_tabs

test "beads of many colors spill onto a bare table with a wooden rim" {
  set_time_limit(120s)
  tab = open_table()
  look(tab)
  expect colors_along(tab, (300.0, 80.0), (0.0, 15.0), 10).all(is_slate)
  expect colors_along(tab, (320.0, 0.0), (0.0, 2.0), 10).any(is_walnut)

  // None has come to rest yet, so these are drawn with the beads that ants carry.
  wait(200ms)
  look(tab)
  expect colors_in(tab, (40.0, 130.0), 20).any(c => is_red(c) or is_green(c) or is_blue(c))

  wait(7s)
  look(tab)
  seen = colors_along(tab, (100.0, 150.0), (2.0, 0.0), 100)
  expect seen.any(is_red) and seen.any(is_green) and seen.any(is_blue)
}

test "ants wait along the rim, and then march inward" {
  set_time_limit(120s)
  tab = open_table()
  look(tab)
  expect colors_along(tab, (385.0, 60.0), (0.0, 3.0), 60).any(is_ant)
  expect not colors_along(tab, (335.0, 90.0), (0.0, 2.0), 60).any(is_ant)

  wait(2500ms)
  look(tab)
  expect colors_along(tab, (335.0, 90.0), (0.0, 2.0), 60).any(is_ant)
}

test "to ants that notice nothing, every bead is gray" {
  set_time_limit(120s)
  tab = open_table()
  tab.click("Pause")
  tab.click("Hue")
  tab.click("See as the ants do")
  wait(8s)
  look(tab)
  seen = colors_along(tab, (100.0, 150.0), (2.0, 0.0), 100)
  expect seen.count(c => c.g > 110) > 20
  expect not seen.any(c => is_red(c) or is_green(c) or is_blue(c))
}

// Through the ants' eyes, a trait that they don't notice is the same in every bead. So noticing it
// changes the picture only if it's drawn.
test "each bead's size and shine show in the picture" {
  set_time_limit(120s)
  tab = open_table()
  tab.click("Pause")
  tab.click("See as the ants do")
  wait(20s)
  look(tab)
  plain = colors_along(tab, (150.0, 150.0), (1.0, 0.0), 60)
  for (label, is_noticed) in [("Size", true), ("Size", false), ("Shine", true)] {
    tab.click(label)
    look(tab)
    seen = colors_along(tab, (150.0, 150.0), (1.0, 0.0), 60)
    changed = List.filled_by(60, k => seen[k] != plain[k]).count(differs => differs)
    expect if is_noticed { changed >= 10 } else { changed == 0 }
  }
}
