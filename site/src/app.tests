import test_tabs { BrowserTab, becomes_true, css, open_tab, wait }
import ./hand { Tool }
import ./viewer {
  Device, brightness, canvas, colors_along, colors_in, drag, has_no_pin, has_one_pin, hold_down,
  is_ant, is_blue, is_brass, is_green, is_jar, is_red, is_ring, is_silver, is_slate, is_wall,
  is_walnut, let_go, look, open_gray_table, open_table, percent_sorted, press_times, tap,
  work_the_controls,
}

with test_tabs

test "beads of many colors spill onto a bare table with a wooden rim" {
  set_time_limit(120s)
  tab = open_table()
  look(tab)
  expect colors_along(tab, (300.0, 80.0), (0.0, 15.0), 10).all(is_slate)
  expect colors_along(tab, (320.0, 0.0), (0.0, 2.0), 10).any(is_walnut)

  // None has come to rest yet, so these are drawn with the beads that ants carry.
  wait(200ms)
  look(tab)
  expect colors_in(tab, (40.0, 130.0), 20).any(c => is_red(c) or is_green(c) or is_blue(c))

  wait(7s)
  look(tab)
  seen = colors_along(tab, (100.0, 150.0), (2.0, 0.0), 100)
  expect seen.any(is_red) and seen.any(is_green) and seen.any(is_blue)
}

test "a browser without WebGPU is told so" {
  tab = open_tab("/")
  for _ in 0..5 {
    expect tab.texts(css(".caption")) == ["This page needs WebGPU."]
    wait(3s)
  }
}

test "ants wait along the rim, and then march inward" {
  set_time_limit(120s)
  tab = open_table()
  look(tab)
  expect colors_along(tab, (385.0, 60.0), (0.0, 3.0), 60).any(is_ant)
  expect not colors_along(tab, (335.0, 90.0), (0.0, 2.0), 60).any(is_ant)

  wait(2500ms)
  look(tab)
  expect colors_along(tab, (335.0, 90.0), (0.0, 2.0), 60).any(is_ant)
}

test "the readout follows the sorting, and starts again when the ants notice another trait" {
  set_time_limit(120s)
  tab = open_table()
  wait(6s)
  expect percent_sorted(tab) < 10

  tab.click("Hurry")
  wait(12s)
  expect percent_sorted(tab) > 60

  tab.click("Pause")
  tab.click("Hue")
  tab.click("Size")
  wait(2s)
  expect tab.texts(css("[aria-label='What the ants notice'] [aria-pressed=true]")) == ["Size"]
  expect percent_sorted(tab) < 35

  tab.click("Hurry")
  wait(12s)
  expect percent_sorted(tab) > 70
}

test "a full window has thousands of ants, which pick nothing up while they're paused" {
  set_time_limit(120s)

  // This makes a table of 161 by 93 cells.
  tab = open_table(width: 1200, height: 708)
  tab.click("Pause")
  wait(7s)
  expect tab.texts(css(".counts")) == ["7,187 beads · 2,096 ants · 0 carried"]

  tab.click("Play")
  wait(7s)
  expect tab.texts(css(".counts"))[0].starts_with("7,187 beads · 2,096 ants · 1,")
}

test "the sorting survives the loss of the GPU" {
  set_time_limit(120s)
  tab = open_table()
  tab.click("Hurry")
  wait(12s)
  tab.lose_gpu(missing_for: 1s)
  wait(4s)
  look(tab)
  expect percent_sorted(tab) > 60
  expect colors_along(tab, (320.0, 0.0), (0.0, 2.0), 10).any(is_walnut)
}

const waiting = "Waiting for the GPU. Your table is kept."
const no_webgpu = "This page needs WebGPU."

// The beads that it compares are out of reach of the pin's scent.
test "while the GPU is lost the page says to wait, and then the table is as it was" {
  set_time_limit(480s)
  tab = open_gray_table(:pin, after: 9s)
  tap(tab, 320.0, 150.0)
  tab.press("w")
  drag(tab, (120.0, 50.0), (120.0, 250.0))
  wait(15s)
  look(tab)
  before = colors_along(tab, (60.0, 150.0), (2.0, 0.0), 60)
  pin = colors_in(tab, (315.0, 125.0), 20).map(is_brass)
  expect before.any(is_wall) and pin.has(true) and not tab.is_visible(waiting)

  tab.lose_gpu(missing_for: 5s)
  wait(3s)
  expect tab.is_visible(waiting) and not tab.is_visible(no_webgpu)

  wait(4s)
  look(tab)
  expect tab.count(css(".caption")) == 0
  expect colors_along(tab, (60.0, 150.0), (2.0, 0.0), 60) == before
  expect colors_in(tab, (315.0, 125.0), 20).map(is_brass) == pin
}

// The page looks for the GPU every two seconds, so these end before, between and long after its
// tries.
test "however long and often the GPU is lost, the page says to wait for just that long" {
  set_time_limit(480s)
  tab = open_table()
  tab.press("k")
  wait(1s)
  for quarters in [each(1, 7, 9, 20, 240), each(3, 30)] {
    tab.lose_gpu(missing_for: 250ms * quarters)
    for _ in 0..quarters {
      wait(125ms)
      expect tab.texts(css(".caption")) == [waiting]
      wait(125ms)
    }

    expect becomes_true(2500ms, () => not tab.is_visible(waiting))
    expect tab.texts(css(".caption")) == [Tool.stir.hint]
  }
}

test "a drag that ends while the GPU is lost lets go of its bead" {
  set_time_limit(120s)
  tab = open_table(width: 1000, height: 300)
  tab.click("Pin")
  tab.click("Pause")
  wait(9s)
  tab.point_at(canvas, 400.0, 100.0)
  tab.pointer_down()
  tab.point_at(canvas, 420.0, 100.0)
  wait(200ms)

  tab.lose_gpu(missing_for: 1s)
  wait(500ms)
  tab.pointer_up()

  // The viewer can't see what this would pin.
  tap(tab, 500.0, 100.0)
  wait(4s)
  expect has_one_pin(tab)

  drag(tab, (600.0, 100.0), (620.0, 100.0))
  wait(2s)
  expect tab.texts(css(".counts"))[0].ends_with(" · 2 pinned")
}

type Interruption = nothing | same_tool_again | other_device | lost_gpu | spill

fn hold_and_drag_to_and_fro(tab: BrowserTab, device: Device) {
  tab.focus(canvas)
  tab.point_at(canvas, 500.0, 80.0)
  hold_down(tab, device)
  drag_to_and_fro(tab, device)
}

fn drag_to_and_fro(tab: BrowserTab, device: Device) {
  for (x, arrow) in [(484.0, "left"), (500.0, "right")] {
    if device == :mouse { tab.point_at(canvas, x, 80.0) } else { tab.press(arrow) }
    wait(200ms)
  }
}

// The drag begins before any bead has landed. Once they have, it would pin one if it chose again.
test "a drag that began with no bead in reach never takes one, whatever interrupts it" {
  set_time_limit(120s)
  device = each(Device.mouse, Device.keyboard)
  tab = open_table(width: 1000, height: 300)
  tab.press("p")
  tab.press("k")
  hold_and_drag_to_and_fro(tab, device)
  wait(9s)
  for interruption in Interruption.all {
    match interruption {
      :nothing => {}
      :same_tool_again => tab.press("p")
      :other_device => if device == :mouse { tab.press("space") } else { tap(tab, 500.0, 80.0) }
      :lost_gpu => {
        tab.lose_gpu(missing_for: 1s)
        wait(200ms)
        drag_to_and_fro(tab, device)
        wait(4s)
      }
      :spill => {
        tab.press("shift+n")
        wait(9s)
      }
    }

    drag_to_and_fro(tab, device)
    wait(1s)
    expect (interruption, has_no_pin(tab)) == (interruption, true)
  }

  let_go(tab, device)
  hold_and_drag_to_and_fro(tab, device)
  wait(1s)
  expect has_one_pin(tab)
}

test "a drag chooses a bead where a key changes its tool to Pin, even if it hasn't moved since" {
  set_time_limit(120s)
  device = each(Device.mouse, Device.keyboard)
  tab = open_table(width: 1000, height: 300)
  tab.press("p")
  tab.press("k")
  hold_and_drag_to_and_fro(tab, device)
  wait(9s)
  tab.press("f")
  tab.press("p")
  drag_to_and_fro(tab, device)
  wait(1s)
  expect has_one_pin(tab)
}

test "a drag doesn't take a pin that it left before its tool was Pin" {
  set_time_limit(120s)
  tab = open_table(width: 1000, height: 300)
  tab.press("p")
  tab.press("k")
  wait(9s)
  tab.press_in(canvas, "space")
  wait(1s)
  expect has_one_pin(tab)

  tab.press("f")
  tab.key_down("space")
  press_times(tab, "left", 4)
  tab.press("p")
  tab.press("left")
  tab.key_up("space")
  wait(1s)
  expect tab.texts(css(".counts"))[0].ends_with(" · 2 pinned")
}

test "another jar starts over, in its own colors" {
  set_time_limit(120s)
  tab = open_table()
  tab.click("Hurry")
  wait(10s)
  expect percent_sorted(tab) > 40

  tab.click("Pause")
  tab.click("Spill a jar")
  tab.click("Embers")
  wait(200ms)
  look(tab)
  expect percent_sorted(tab) == 0
  expect colors_along(tab, (135.0, 150.0), (0.0, 1.0), 130).any(is_jar)

  wait(7s)
  look(tab)
  seen = colors_along(tab, (100.0, 150.0), (2.0, 0.0), 100)
  expect seen.any(is_red) and not seen.any(is_green)
}

// A new world has no pins, so the pin shows that these are still the beads that were spilled.
test "nothing but a spill takes the beads away" {
  set_time_limit(480s)
  tab = open_table(width: 1000, height: 300)
  tab.click("Pin")
  wait(9s)
  drag(tab, (500.0, 100.0), (400.0, 100.0))
  wait(2s)
  expect has_one_pin(tab)

  work_the_controls(tab)
  for label in ["Slow", "Hurry", "Pause", "Play", "Stir"] {
    tab.click(label)
    wait(200ms)
  }

  drag(tab, (380.0, 100.0), (420.0, 100.0))
  wait(200ms)
  tab.click("Follow")
  tap(tab, 400.0, 100.0)
  wait(1s)
  tab.click("Let it go")
  for key in ["k", "k", "h", "h", "x"] {
    tab.press(key)
    wait(200ms)
  }

  wait(2s)
  expect has_one_pin(tab)

  tab.press("shift+n")
  wait(2s)
  expect not has_one_pin(tab)
}

// Through the ants' eyes nothing glitters, so a paused table looks just the same from frame to
// frame.
test "the controls leave every bead where it was, and in its own color" {
  set_time_limit(480s)
  tab = open_table()
  tab.click("Pause")
  tab.click("See as the ants do")
  wait(20s)
  look(tab)
  before = colors_along(tab, (150.0, 150.0), (2.0, 0.0), 60)
  expect before.any(is_red) and before.any(is_blue)

  tab.resize(600, 400)
  wait(200ms)
  tab.resize(420, 484)
  work_the_controls(tab)
  wait(20s)
  look(tab)
  expect colors_along(tab, (150.0, 150.0), (2.0, 0.0), 60) == before
}

// This is for the tested claim in play.stet, and will reach a control that's added later.
test "no run of clicks starts a world that wasn't asked for" {
  set_time_limit(120s)
  tab = open_tab("/")
  tab.set_frame_rate(10)
  tab.run_random_steps(80)
}

test "the wheel and the buttons zoom in, until the rim is out of sight" {
  set_time_limit(120s)
  tab = open_table()
  tab.click("Pause")
  tab.point_at(canvas, 330.0, 150.0)
  tab.scroll_by(canvas, 0.0, -300.0)
  tab.click("Zoom in")
  look(tab)
  expect colors_along(tab, (320.0, 0.0), (0.0, 2.0), 10).all(is_slate)

  tab.click("Show all")
  look(tab)
  expect colors_along(tab, (320.0, 0.0), (0.0, 2.0), 10).any(is_walnut)
}

test "a drag stirs with a spoon, and spoils the sorting" {
  set_time_limit(120s)
  tab = open_table()
  tab.click("Hurry")
  wait(14s)
  tab.click("Pause")
  wait(1s)
  before = percent_sorted(tab)

  tab.point_at(canvas, 60.0, 80.0)
  tab.pointer_down()
  for (x, y) in [(360.0, 80.0), (60.0, 150.0), (360.0, 220.0), (200.0, 120.0)] {
    tab.point_at(canvas, x, y)
    wait(200ms)
  }

  // The handle runs down and to the right of the pointer.
  look(tab)
  expect colors_along(tab, (240.0, 150.0), (2.0, 1.5), 8).all(is_silver)

  tab.pointer_up()
  wait(4s)
  look(tab)
  expect not colors_along(tab, (240.0, 150.0), (2.0, 1.5), 8).any(is_silver)
  expect percent_sorted(tab) < before - 20
}

test "a bead is dragged to a corner and pinned, and a tap frees it" {
  set_time_limit(120s)
  tab = open_table()
  tab.click("Pause")
  expect tab.texts(css(".caption")) == ["Drag through the beads to stir them."]
  tab.click("Pin")
  expect tab.has_text(css(".caption"), "Tap a bead to pin it")

  wait(9s)
  drag(tab, (200.0, 150.0), (70.0, 70.0))
  wait(1s)
  look(tab)
  expect tab.count(css(".caption")) == 0
  brass_with_pin = colors_in(tab, (72.0, 46.0), 12).count(is_brass)
  light_with_scent = brightness(colors_in(tab, (42.0, 48.0), 12))

  tap(tab, 70.0, 70.0)
  look(tab)
  expect brass_with_pin > colors_in(tab, (72.0, 46.0), 12).count(is_brass) + 25
  expect light_with_scent > brightness(colors_in(tab, (42.0, 48.0), 12)) + 10
}

test "the readout counts the pins" {
  set_time_limit(120s)
  tab = open_table(width: 1000, height: 300)
  tab.click("Pin")
  tab.click("Pause")
  wait(9s)
  tap(tab, 400.0, 100.0)
  tap(tab, 600.0, 100.0)
  wait(2s)
  expect tab.texts(css(".counts"))[0].ends_with("0 carried · 2 pinned")
}

test "to ants that notice nothing, every bead is gray" {
  set_time_limit(120s)
  tab = open_table()
  tab.click("Pause")
  tab.click("Hue")
  tab.click("See as the ants do")
  wait(8s)
  look(tab)
  seen = colors_along(tab, (100.0, 150.0), (2.0, 0.0), 100)
  expect seen.count(c => c.g > 110) > 20
  expect not seen.any(c => is_red(c) or is_green(c) or is_blue(c))
}

test "the view closes in on a followed ant, and slows down until it's let go" {
  set_time_limit(120s)
  tab = open_table()
  tab.click("Follow")
  wait(9s)
  tap(tab, 210.0, 120.0)
  wait(3s)
  expect tab.attribute("Slow", "aria-pressed") == "true"
  expect becomes_true(30s, () => tab.has_text(css(".thought"), "Urge to put down"))
  expect tab.has_text(css(".thought"), "Carrying a ")
  expect tab.texts(css(".gauge .muted")) == ["Match here", "Urge to put down"]

  // The card leaves 215 pixels for a view that's 18 cells high, so the ring's radius is 18.
  tab.click("Pause")
  wait(2s)
  look(tab)
  expect colors_along(tab, (185.0, 107.0), (1.0, 0.0), 15).any(is_ring)
  expect colors_along(tab, (221.0, 107.0), (1.0, 0.0), 15).any(is_ring)

  tab.click("Slow")
  tab.click("Let it go")
  expect tab.count(css(".thought")) == 0 and tab.attribute("Play", "aria-pressed") == "true"
}

test "over a taken cell the card says that there's no room, and the picture keeps its size" {
  set_time_limit(120s)
  (width, height) = each((1280, 800), (360, 640))
  tab = open_table()
  tab.click("Follow")
  wait(9s)
  tap(tab, 210.0, 120.0)
  tab.resize(width, height)
  card = css(".thought")
  expect becomes_true(30s, () => tab.has_text(card, "No room here"))
  expect tab.has_text(card, "Carrying a ") and not tab.has_text(card, "Urge to put down")
  expect tab.texts(css(".gauge .muted")) == ["Match here"] and tab.count(css("progress")) == 1
  expect not tab.overflows_horizontally(card)
  boxes = (tab.bounding_box(canvas), tab.bounding_box(card), tab.bounding_box("Let it go"))

  expect becomes_true(30s, () => tab.has_text(card, "Urge to put down"))
  expect not tab.has_text(card, "No room here") and tab.count(css("progress")) == 2
  expect (tab.bounding_box(canvas), tab.bounding_box(card), tab.bounding_box("Let it go")) == boxes
}

test "the card says what came of each urge, and the picture keeps its size throughout" {
  set_time_limit(120s)
  (width, height) = each((1280, 800), (360, 640))
  tab = open_table()
  for key in ["f", "h"] { tab.press(key) }
  wait(12s)
  tap(tab, 210.0, 120.0)
  tab.resize(width, height)
  wait(200ms)
  tab.click("Play")
  (card, picture) = (css(".thought"), tab.bounding_box(canvas))
  for (urge, outcome) in [
    ("Urge to pick up", "Left it"), ("Urge to pick up", "Picked it up"),
    ("Urge to put down", "Kept it"), ("Urge to put down", "Put it down"),
  ] {
    expect becomes_true(2m, () => tab.texts(css(".outcome")) == [outcome])
    expect tab.texts(css(".gauge .muted")) == ["Match here", urge]
    expect tab.bounding_box(canvas) == picture and not tab.overflows_horizontally(card)
    for other in tab.bounding_boxes(css(".thought > :not(.outcome)")) {
      expect not other.overlaps(tab.bounding_box(css(".outcome")))
    }
  }

  expect becomes_true(2m, () => tab.has_text(card, "<1%") and tab.has_text(card, "Kept it"))
  tab.click("Pause")
  tab.press("x")
  wait(200ms)
  expect tab.count(css(".gauge, .outcome")) == 0 and tab.bounding_box(canvas) == picture
}

test "on a phone, the card isn't in front of the ant that it's about" {
  set_time_limit(120s)
  tab = open_table(width: 375, height: 553)
  tab.click("Follow")
  tap(tab, 180.0, 150.0)
  wait(200ms)

  // The view keeps the ant in its middle.
  table_box = tab.bounding_box(canvas)
  expect tab.bounding_box(css(".thought")).y > table_box.y + table_box.height / 2.0
}

// The view stops at the rim, so a followed ant may be anywhere in the picture.
test "in any window, the card covers none of the picture, and holds still as its words change" {
  set_time_limit(120s)
  tab = open_table()
  tab.click("Follow")
  tap(tab, 210.0, 120.0)
  for (width, height) in [(360, 640), (640, 360), (800, 360), (1160, 700)] {
    tab.resize(width, height)
    tab.click("Hurry")
    expect becomes_true(30s, () => tab.count(css(".gauge")) == 0)
    (card, button) = (tab.bounding_box(css(".thought")), tab.bounding_box("Let it go"))
    expect not card.overlaps(tab.bounding_box(canvas))

    expect becomes_true(30s, () => tab.count(css(".gauge")) == 2)
    expect (tab.bounding_box(css(".thought")), tab.bounding_box("Let it go")) == (card, button)
    expect not tab.overflows_horizontally(css(".thought"))
  }
}

test "a spill while an ant is followed has as many beads as any other" {
  set_time_limit(120s)
  tab = open_table()
  tab.click("Follow")
  tap(tab, 210.0, 120.0)
  wait(200ms)
  expect tab.count(css(".thought")) == 1

  tab.press("shift+n")
  wait(500ms)
  tab.resize(1000, 300)
  expect tab.texts(css(".counts"))[0].starts_with("1,653 beads · 482 ants")
}

test "the keys work the controls, and the help lists them" {
  tab = open_tab("/")
  for key in ["p", "1", "3", "e", "k"] { tab.press(key) }
  for label in ["Pin", "Shine", "See as the ants do", "Pause"] {
    expect tab.attribute(label, "aria-pressed") == "true"
  }

  expect tab.count(css("[aria-pressed=true]")) == 4

  tab.press("?")
  expect tab.is_visible("Nobody is in charge") and tab.is_visible("Notice shine")
  expect tab.has_text(css(".help dl"), "Wall") and tab.has_text(css(".help"), "With the Wall tool")
  expect tab.has_text(css(".help dl"), "Shake the table")
  tab.click("Back to the table")
  expect not tab.is_visible("Nobody is in charge")
}

test "the ants stay paused if the key is held down" {
  tab = open_tab("/")
  tab.key_down("k")
  tab.key_repeat("k")
  tab.key_up("k")
  expect tab.attribute("Pause", "aria-pressed") == "true"
}

test "beads are pinned, dragged and freed with the keys alone" {
  set_time_limit(120s)
  tab = open_table(width: 1000, height: 300)
  tab.press("k")
  tab.press("p")
  wait(9s)
  tab.press_in(canvas, "space")
  wait(1s)
  expect has_one_pin(tab)

  press_times(tab, "left", 4)
  tab.key_down("space")
  press_times(tab, "left", 4)
  tab.key_up("space")
  wait(1s)
  expect tab.texts(css(".counts"))[0].ends_with(" · 2 pinned")

  // The second pin is where the drag ended, and the first is where it was.
  tab.press("space")
  wait(1s)
  expect has_one_pin(tab)
  press_times(tab, "right", 8)
  tab.press("space")
  wait(1s)
  expect tab.texts(css(".counts"))[0].ends_with(" carried")
}

test "Space holds the spoon under the sight, until the table loses the focus" {
  set_time_limit(120s)
  tab = open_table()
  tab.press("k")
  wait(8s)
  expect not tab.is_visible(css(".sight"))

  tab.press_in(canvas, "up")
  tab.key_down("space")
  press_times(tab, "left", 3)
  wait(1s)
  sight = tab.bounding_box(css(".sight"))
  table_top = tab.bounding_box(canvas).y
  expect (sight.x + sight.width / 2.0).is_near(162.0, 1.0)
  expect (sight.y + sight.height / 2.0 - table_top).is_near(134.0, 1.0)

  // The handle runs down and to the right of the sight.
  look(tab)
  expect colors_along(tab, (202.0, 164.0), (2.0, 1.5), 8).all(is_silver)

  tab.press("?")
  wait(1s)
  look(tab)
  expect not colors_along(tab, (202.0, 164.0), (2.0, 1.5), 8).any(is_silver)
}

// A tool's hint goes once one of its gestures has been passed to the world.
test "every tool can be used from the keyboard, by a tap or by a drag" {
  set_time_limit(120s)
  tab = open_table()
  for tool in Tool.all {
    for is_drag in [false, true] {
      tab.reload()
      tab.press_in(tool.label, "enter")
      tab.press_in(canvas, "up")
      wait(200ms)
      expect tab.is_visible(tool.hint)

      tab.key_down("space")
      if is_drag { tab.press("down") } else { tab.key_up("space") }
      wait(200ms)
      expect not tab.is_visible(tool.hint)
      if is_drag { tab.key_up("space") }
    }
  }
}

test "every control fits in the window, from a small phone upward" {
  set_time_limit(120s)
  tab = open_tab("/")
  for (width, height) in [(360, 640), (560, 640), (800, 360), (1160, 700)] {
    tab.resize(width, height)
    for label in ["Stir", "Hurry", "Hue", "From islands to rivers", "Spill a jar", "Help"] {
      box = tab.bounding_box(label)
      expect box.x >= 8.0
        and box.x + box.width <= F64(width - 8)
        and box.y + box.height <= F64(height)
    }
  }
}

test "no zoom button covers any of the picture" {
  set_time_limit(120s)
  tab = open_tab("/")
  for (width, height) in [(360, 640), (560, 640), (800, 360), (1160, 700), (1280, 800)] {
    tab.resize(width, height)
    for label in ["Zoom in", "Zoom out", "Show all"] {
      expect not tab.bounding_box(label).overlaps(tab.bounding_box(canvas))
    }
  }
}

test "a pinch zooms without stirring, even if one finger lingers" {
  set_time_limit(120s)
  tab = open_table()
  tab.finger_down(canvas, 190.0, 100.0)
  tab.finger_down(canvas, 230.0, 100.0, finger: 2)
  tab.finger_move(canvas, 300.0, 100.0, finger: 2)
  tab.finger_up(finger: 2)
  tab.finger_move(canvas, 120.0, 100.0)
  tab.finger_up()
  wait(200ms)
  expect not tab.is_disabled("Zoom out")
  expect tab.is_visible("Drag through the beads to stir them.")

  tab.finger_down(canvas, 190.0, 100.0)
  tab.finger_move(canvas, 120.0, 100.0)
  wait(200ms)
  expect not tab.is_visible("Drag through the beads to stir them.")
}

test "the keys still zoom after a button or the slider is used" {
  tab = open_tab("/")
  tab.click("Pin")
  tab.press("+")
  expect not tab.is_disabled("Zoom out")

  tab.press_in("From islands to rivers", "escape")
  expect tab.is_disabled("Zoom out")
}

// Through the ants' eyes, a trait that they don't notice is the same in every bead. So noticing it
// changes the picture only if it's drawn.
test "each bead's size and shine show in the picture" {
  set_time_limit(120s)
  tab = open_table()
  tab.click("Pause")
  tab.click("See as the ants do")
  wait(20s)
  look(tab)
  plain = colors_along(tab, (150.0, 150.0), (1.0, 0.0), 60)
  for (label, is_noticed) in [("Size", true), ("Size", false), ("Shine", true)] {
    tab.click(label)
    look(tab)
    seen = colors_along(tab, (150.0, 150.0), (1.0, 0.0), 60)
    changed = List.filled_by(60, k => seen[k] != plain[k]).count(differs => differs)
    expect if is_noticed { changed >= 10 } else { changed == 0 }
  }
}

test "the slider makes the ants keener, so that they sort a spill sooner" {
  set_time_limit(120s)
  tab = open_table(width: 800, height: 600)
  percents = ["0", "10"].map(keenness => {
    tab.type("From islands to rivers", keenness)
    tab.click("Spill a jar")
    tab.click("Rainbow")
    wait(25s)
    percent_sorted(tab)
  })

  expect percents[1] > percents[0] + 7
}
