import test_tabs { BrowserTab, TestColor, becomes_true, css, open_blank_tab, open_tab, wait }

with test_tabs

const canvas = css("canvas")

// The GPU is drawn in software, so the window is small, and it only draws when a test looks. The
// usual size leaves 420 by 300 pixels for the canvas.
fn open_table(width: Int = 420, height: Int = 484) -> BrowserTab {
  tab = open_blank_tab()
  tab.add_gpu()
  tab.resize(width, height)
  tab.visit("/")
  tab.set_frame_rate(10)
  tab.set_gpu_drawing(false)
  tab
}

fn look(tab: BrowserTab) {
  tab.set_gpu_drawing(true)
  wait(100ms)
}

// The colors of evenly spaced pixels along a line.
fn colors_along(
  tab: BrowserTab,
  from: (F64, F64),
  step: (F64, F64),
  count: Size,
) -> List<TestColor> {
  List.filled_by(
    count,
    k => tab.color_at(canvas, from.0 + step.0 * F64(k), from.1 + step.1 * F64(k)),
  )
}

// The colors of every pixel in a square.
fn colors_in(tab: BrowserTab, top_left: (F64, F64), side: Size) -> List<TestColor> {
  List.filled_by(
    side * side,
    k => tab.color_at(canvas, top_left.0 + F64(k % side), top_left.1 + F64(k / side)),
  )
}

fn is_slate(c: TestColor) -> Bool { 15 < c.b < 70 and c.r < 60 and c.g < 60 }
fn is_walnut(c: TestColor) -> Bool { 45 < c.r < 130 and c.r > c.g + 12 and c.g > c.b + 8 }
fn is_ant(c: TestColor) -> Bool { 60 < c.r < 160 and c.r > c.g + 15 and c.g > c.b }
fn is_red(c: TestColor) -> Bool { c.r > 130 and c.r > c.g * 2 and c.r > c.b * 3 / 2 }
fn is_green(c: TestColor) -> Bool { c.g > 110 and c.g > c.r * 3 / 2 and c.g > c.b * 5 / 4 }
fn is_blue(c: TestColor) -> Bool { c.b > 130 and c.b > c.r * 3 / 2 and c.b > c.g * 5 / 4 }

test "beads of many colors spill onto a bare table with a wooden rim" {
  set_time_limit(120s)
  tab = open_table()
  look(tab)
  expect colors_along(tab, (300.0, 80.0), (0.0, 15.0), 10).all(is_slate)
  expect colors_along(tab, (320.0, 0.0), (0.0, 2.0), 10).any(is_walnut)

  tab.set_gpu_drawing(false)
  wait(7s)
  look(tab)
  seen = colors_along(tab, (100.0, 150.0), (2.0, 0.0), 100)
  expect seen.any(is_red) and seen.any(is_green) and seen.any(is_blue)
}

test "a browser without WebGPU is told so" {
  tab = open_tab("/")
  expect tab.is_visible("This page needs WebGPU.")
}

test "ants wait along the rim, and then march inward" {
  set_time_limit(120s)
  tab = open_table()
  look(tab)
  expect colors_along(tab, (385.0, 60.0), (0.0, 3.0), 60).any(is_ant)
  expect not colors_along(tab, (335.0, 90.0), (0.0, 2.0), 60).any(is_ant)

  tab.set_gpu_drawing(false)
  wait(2500ms)
  look(tab)
  expect colors_along(tab, (335.0, 90.0), (0.0, 2.0), 60).any(is_ant)
}

fn percent_sorted(tab: BrowserTab) -> Int {
  text = tab.texts(css(".sorted span"))[0]
  text.strip_suffix("% sorted")?.to_int() else panic("the readout says {text}")
}

test "the readout follows the sorting, and starts again when the ants notice another trait" {
  set_time_limit(120s)
  tab = open_table()
  wait(6s)
  expect percent_sorted(tab) < 10

  tab.click("Hurry")
  wait(12s)
  expect percent_sorted(tab) > 60

  tab.click("Pause")
  tab.click("Hue")
  tab.click("Size")
  wait(2s)
  expect tab.texts(css("[aria-label='What the ants notice'] [aria-pressed=true]")) == ["Size"]
  expect percent_sorted(tab) < 35

  tab.click("Hurry")
  wait(12s)
  expect percent_sorted(tab) > 70
}

test "a full window has thousands of ants, which pick nothing up while they're paused" {
  set_time_limit(120s)

  // This makes a table of 161 by 93 cells.
  tab = open_table(width: 1200, height: 708)
  tab.click("Pause")
  wait(7s)
  expect tab.texts(css(".counts")) == ["7,187 beads · 2,096 ants · 0 carried"]

  tab.click("Play")
  wait(7s)
  expect tab.texts(css(".counts"))[0].starts_with("7,187 beads · 2,096 ants · 1,")
}

test "the sorting survives the loss of the GPU" {
  set_time_limit(120s)
  tab = open_table()
  tab.click("Hurry")
  wait(12s)
  tab.lose_gpu(missing_for: 1s)
  wait(4s)
  look(tab)
  expect percent_sorted(tab) > 60
  expect colors_along(tab, (320.0, 0.0), (0.0, 2.0), 10).any(is_walnut)
}

// The jar's glass is a pale blue-green gray.
fn is_jar(c: TestColor) -> Bool {
  c.r > 90 and c.b > c.r + 10 and (c.g - c.b).abs() < 12 and c.r > c.g * 2 / 3
}

test "another jar starts over, in its own colors" {
  set_time_limit(120s)
  tab = open_table()
  tab.click("Hurry")
  wait(10s)
  expect percent_sorted(tab) > 40

  tab.click("Pause")
  tab.click("Spill a jar")
  tab.click("Embers")
  wait(200ms)
  look(tab)
  expect percent_sorted(tab) == 0
  expect colors_along(tab, (135.0, 150.0), (0.0, 1.0), 130).any(is_jar)

  tab.set_gpu_drawing(false)
  wait(7s)
  look(tab)
  seen = colors_along(tab, (100.0, 150.0), (2.0, 0.0), 100)
  expect seen.any(is_red) and not seen.any(is_green)
}

test "the wheel and the buttons zoom in, until the rim is out of sight" {
  set_time_limit(120s)
  tab = open_table()
  tab.click("Pause")
  tab.point_at(canvas, 330.0, 150.0)
  tab.scroll_by(canvas, 0.0, -300.0)
  tab.click("Zoom in")
  look(tab)
  expect colors_along(tab, (320.0, 0.0), (0.0, 2.0), 10).all(is_slate)

  tab.set_gpu_drawing(false)
  tab.click("Show all")
  look(tab)
  expect colors_along(tab, (320.0, 0.0), (0.0, 2.0), 10).any(is_walnut)
}

fn is_silver(c: TestColor) -> Bool { c.r > 100 and 0 < c.b - c.r < 25 and c.r <= c.g <= c.b }

test "a drag stirs with a spoon, and spoils the sorting" {
  set_time_limit(120s)
  tab = open_table()
  tab.click("Hurry")
  wait(14s)
  tab.click("Pause")
  wait(1s)
  before = percent_sorted(tab)

  tab.point_at(canvas, 60.0, 80.0)
  tab.pointer_down()
  for (x, y) in [(360.0, 80.0), (60.0, 150.0), (360.0, 220.0), (200.0, 120.0)] {
    tab.point_at(canvas, x, y)
    wait(200ms)
  }

  // The handle runs down and to the right of the pointer.
  look(tab)
  expect colors_along(tab, (240.0, 150.0), (2.0, 1.5), 8).all(is_silver)

  tab.set_gpu_drawing(false)
  tab.pointer_up()
  wait(4s)
  look(tab)
  expect not colors_along(tab, (240.0, 150.0), (2.0, 1.5), 8).any(is_silver)
  expect percent_sorted(tab) < before - 20
}

fn is_brass(c: TestColor) -> Bool { c.r > 170 and c.r > c.g + 10 and c.g > c.b + 40 and c.b > 70 }

fn drag(tab: BrowserTab, from: (F64, F64), to: (F64, F64)) {
  tab.point_at(canvas, from.0, from.1)
  tab.pointer_down()
  tab.point_at(canvas, to.0, to.1)
  tab.pointer_up()
}

fn tap(tab: BrowserTab, x: F64, y: F64) { drag(tab, (x, y), (x, y)) }

test "a bead is dragged to a corner and pinned, and a tap frees it" {
  set_time_limit(120s)
  tab = open_table()
  tab.click("Pause")
  expect tab.texts(css(".caption")) == ["Drag through the beads to stir them."]
  tab.click("Pin")
  expect tab.has_text(css(".caption"), "Tap a bead to pin it")

  wait(9s)
  drag(tab, (200.0, 150.0), (70.0, 70.0))
  wait(1s)
  look(tab)
  expect tab.count(css(".caption")) == 0
  brass_with_pin = colors_in(tab, (72.0, 46.0), 12).count(is_brass)

  tab.set_gpu_drawing(false)
  tap(tab, 70.0, 70.0)
  look(tab)
  expect brass_with_pin > colors_in(tab, (72.0, 46.0), 12).count(is_brass) + 25
}

test "the readout counts the pins" {
  set_time_limit(120s)
  tab = open_table(width: 1000, height: 300)
  tab.click("Pin")
  tab.click("Pause")
  wait(9s)
  tap(tab, 400.0, 100.0)
  tap(tab, 600.0, 100.0)
  wait(2s)
  expect tab.texts(css(".counts"))[0].ends_with("0 carried · 2 pinned")
}

test "to ants that notice nothing, every bead is gray" {
  set_time_limit(120s)
  tab = open_table()
  tab.click("Pause")
  tab.click("Hue")
  tab.click("See as the ants do")
  wait(8s)
  look(tab)
  seen = colors_along(tab, (100.0, 150.0), (2.0, 0.0), 100)
  expect seen.count(c => c.g > 110) > 20
  expect not seen.any(c => is_red(c) or is_green(c) or is_blue(c))
}

fn is_ring(c: TestColor) -> Bool { c.r > 235 and c.g > 230 and 210 < c.b < 245 }

test "the view closes in on a followed ant, and slows down until it's let go" {
  set_time_limit(120s)
  tab = open_table()
  tab.click("Follow")
  wait(9s)
  tap(tab, 210.0, 120.0)
  wait(3s)
  expect tab.attribute("Slow", "aria-pressed") == "true"
  expect becomes_true(30s, () => tab.has_text(css(".thought"), "Carrying a "))
  expect tab.texts(css(".gauge .muted")) == ["Match here", "Urge to put down"]

  // The view is 18 cells high, so the ring's radius is 25 pixels.
  tab.click("Pause")
  wait(2s)
  look(tab)
  expect colors_along(tab, (178.0, 150.0), (1.0, 0.0), 15).any(is_ring)
  expect colors_along(tab, (228.0, 150.0), (1.0, 0.0), 15).any(is_ring)

  tab.set_gpu_drawing(false)
  tab.click("Slow")
  tab.click("Let it go")
  expect tab.count(css(".thought")) == 0 and tab.attribute("Play", "aria-pressed") == "true"
}

test "the keys work the controls, and the help lists them" {
  tab = open_tab("/")
  for key in ["p", "1", "3", "e", "k"] { tab.press(key) }
  for label in ["Pin", "Shine", "See as the ants do", "Pause"] {
    expect tab.attribute(label, "aria-pressed") == "true"
  }

  expect tab.count(css("[aria-pressed=true]")) == 4

  tab.press("?")
  expect tab.is_visible("Nobody is in charge") and tab.is_visible("Notice shine")
  tab.click("Back to the table")
  expect not tab.is_visible("Nobody is in charge")
}

test "every control fits in the window, from a small phone upward" {
  set_time_limit(120s)
  tab = open_tab("/")
  for (width, height) in [(360, 640), (560, 640), (800, 360), (1160, 700)] {
    tab.resize(width, height)
    for label in ["Stir", "Hurry", "Hue", "From islands to rivers", "Spill a jar", "Help"] {
      box = tab.bounding_box(label)
      expect box.x >= 8.0
        and box.x + box.width <= F64(width - 8)
        and box.y + box.height <= F64(height)
    }
  }
}
