// A drag with any tool that's interrupted, is cut short, or has its view changed.
import test_tabs { BrowserTab, TestColor, css, wait }
import ../hand { Tool }
import ./viewer {
  Device, canvas, colors_along, colors_in, drag, has_no_pin, has_one_pin, hold_down, is_silver,
  is_wall, key_for, let_go, look, open_gray_table, open_table, press_times, shows_wall,
  shows_whole_table, take_down, tap,
}

with test_tabs

// ## Which bead a drag takes

type Interruption = nothing | same_tool_again | other_device | lost_gpu | spill

fn hold_and_drag_to_and_fro(tab: BrowserTab, device: Device) {
  tab.focus(canvas)
  tab.point_at(canvas, 500.0, 80.0)
  hold_down(tab, device)
  drag_to_and_fro(tab, device)
}

fn drag_to_and_fro(tab: BrowserTab, device: Device) {
  for (x, arrow) in [(484.0, "left"), (500.0, "right")] {
    if device == :mouse { tab.point_at(canvas, x, 80.0) } else { tab.press(arrow) }
    wait(200ms)
  }
}

// The drag begins before any bead has landed. Once they have, it would pin one if it chose again.
test "a drag that began with no bead in reach never takes one, whatever interrupts it" {
  set_time_limit(120s)
  device = each(Device.mouse, Device.keyboard)
  tab = open_table(width: 1000, height: 300)
  tab.press("p")
  tab.press("k")
  hold_and_drag_to_and_fro(tab, device)
  wait(9s)
  for interruption in Interruption.all {
    match interruption {
      :nothing => {}
      :same_tool_again => tab.press("p")
      :other_device => if device == :mouse { tab.press("space") } else { tap(tab, 500.0, 80.0) }
      :lost_gpu => {
        tab.lose_gpu(missing_for: 1s)
        wait(200ms)
        drag_to_and_fro(tab, device)
        wait(4s)
      }
      :spill => {
        tab.press("shift+n")
        wait(9s)
      }
    }

    drag_to_and_fro(tab, device)
    wait(1s)
    expect (interruption, has_no_pin(tab)) == (interruption, true)
  }

  let_go(tab, device)
  hold_and_drag_to_and_fro(tab, device)
  wait(1s)
  expect has_one_pin(tab)
}

test "a drag chooses a bead where a key changes its tool to Pin, even if it hasn't moved since" {
  set_time_limit(120s)
  device = each(Device.mouse, Device.keyboard)
  tab = open_table(width: 1000, height: 300)
  tab.press("p")
  tab.press("k")
  hold_and_drag_to_and_fro(tab, device)
  wait(9s)
  tab.press("f")
  tab.press("p")
  drag_to_and_fro(tab, device)
  wait(1s)
  expect has_one_pin(tab)
}

test "a drag doesn't take a pin that it left before its tool was Pin" {
  set_time_limit(120s)
  tab = open_table(width: 1000, height: 300)
  tab.press("p")
  tab.press("k")
  wait(9s)
  tab.press_in(canvas, "space")
  wait(1s)
  expect has_one_pin(tab)

  tab.press("f")
  tab.key_down("space")
  press_times(tab, "left", 4)
  tab.press("p")
  tab.press("left")
  tab.key_up("space")
  wait(1s)
  expect tab.texts(css(".counts"))[0].ends_with(" · 2 pinned")
}

// ## Escape, and changes of view

// Zooms in and drags a short way, and leaves the button down. Returns where the middle of that is
// once the whole table is in view.
fn zoom_in_and_drag(tab: BrowserTab, device: Device) -> (F64, F64) {
  if device == :mouse {
    press_times(tab, "+", 4)
    tab.point_at(canvas, 40.0, 40.0)
    tab.pointer_down()
    tab.point_at(canvas, 80.0, 40.0)
  } else {
    tab.focus(canvas)
    press_times(tab, "left", 10)
    press_times(tab, "up", 6)
    press_times(tab, "+", 4)
    tab.key_down("space")
    press_times(tab, "down", 3)
  }

  wait(200ms)
  if device == :mouse { (180.0, 128.0) } else { (50.0, 59.0) }
}

fn nudge_and_let_go(tab: BrowserTab, device: Device) {
  if device == :mouse { tab.point_at(canvas, 84.0, 40.0) } else { tab.press("down") }
  let_go(tab, device)
}

// Every third pixel of a square, once the beads that a wall moved have settled.
fn picture_round(tab: BrowserTab, middle: (F64, F64)) -> List<TestColor> {
  wait(12s)
  look(tab)
  List
    .filled_by(17, k => k)
    .flat_map(
      k => colors_along(tab, (middle.0 - 24.0, middle.1 - 24.0 + F64(k) * 3.0), (3.0, 0.0), 17)
    )
}

test "Escape or the minus key ends a wall where it was, and a new drag builds as usual" {
  set_time_limit(480s)
  (device, key, times) =
    each((Device.mouse, "escape", 1), (Device.mouse, "-", 6), (Device.keyboard, "escape", 1))
  tab = open_gray_table(:wall)
  drawn = zoom_in_and_drag(tab, device)
  press_times(tab, key, times)
  expect shows_whole_table(tab)
  before = picture_round(tab, drawn)
  expect before.any(is_wall)

  nudge_and_let_go(tab, device)
  expect picture_round(tab, drawn) == before

  drag(tab, (290.0, 220.0), (330.0, 220.0))
  expect picture_round(tab, (310.0, 220.0)).any(is_wall)
}

test "an Escape that closes Help doesn't end a wall's drag" {
  set_time_limit(120s)
  tab = open_gray_table(:wall)
  tab.point_at(canvas, 100.0, 100.0)
  tab.pointer_down()
  tab.point_at(canvas, 180.0, 100.0)
  tab.press("?")
  expect tab.is_visible("Nobody is in charge")

  tab.press("escape")
  tab.point_at(canvas, 300.0, 100.0)
  tab.pointer_up()
  wait(12s)
  expect shows_wall(tab, 100.0, List.filled_by(50, k => 102.0 + F64(k) * 4.0))
  expect not shows_wall(tab, 100.0, [88.0]) and not shows_wall(tab, 100.0, [312.0])

  // It's all one wall, so one tap takes it down.
  tap(tab, 120.0, 100.0)
  wait(200ms)
  expect not tab.is_visible(take_down)
}

test "a pin that's being dragged stays in the cell that it had at Escape" {
  set_time_limit(120s)
  device = each(Device.mouse, Device.keyboard)
  tab = open_gray_table(:wall)

  // A shake brings beads to the corner.
  tab.press("x")
  wait(2s)
  tab.press("p")
  left_at = zoom_in_and_drag(tab, device)
  tab.press("escape")
  nudge_and_let_go(tab, device)
  tab.resize(1000, 300)
  wait(2s)
  expect has_one_pin(tab)

  tab.resize(420, 484)
  wait(200ms)
  tap(tab, left_at.0, left_at.1)
  wait(2s)
  tab.resize(1000, 300)
  expect has_no_pin(tab)
}

// A tool's hint goes once one of its gestures has been passed to the world. The spoon is dipped at
// the press, so the press is made with another tool.
test "after Escape, a press neither drags nor taps, with any tool" {
  set_time_limit(120s)
  (device, is_moved) = (each(Device.mouse, Device.keyboard), each(true, false))
  tab = open_table()
  for tool in Tool.all {
    tab.focus(canvas)
    tab.point_at(canvas, 80.0, 40.0)
    tab.press("f")
    hold_down(tab, device)
    tab.press(key_for(tool))
    tab.press("escape")
    if device == :keyboard { tab.key_repeat("space") }
    if is_moved { tab.point_at(canvas, 120.0, 40.0) }
    if is_moved or device == :mouse { nudge_and_let_go(tab, device) } else { tab.key_up("space") }
    wait(200ms)
    expect tab.is_visible(tool.hint)
  }

  tap(tab, 80.0, 40.0)
  wait(200ms)
  expect not tab.is_visible(Tool.follow.hint)
}

test "Escape lifts the spoon, and the pointer that's still down doesn't move the view" {
  set_time_limit(120s)
  tab = open_gray_table(:wall)
  tab.press("s")
  tab.point_at(canvas, 200.0, 120.0)
  tab.pointer_down()
  wait(200ms)
  tab.press("escape")
  tab.press("+")
  before = picture_round(tab, (240.0, 150.0))
  tab.point_at(canvas, 240.0, 150.0)
  expect picture_round(tab, (240.0, 150.0)) == before
}

test "a press that the view has slipped under isn't a tap, so it takes no wall down" {
  set_time_limit(120s)
  tab = open_gray_table(:wall)
  drag(tab, (20.0, 150.0), (400.0, 150.0))
  press_times(tab, "+", 4)
  tab.point_at(canvas, 60.0, 150.0)
  tab.pointer_down()
  tab.press("-")
  tab.pointer_up()
  wait(200ms)
  expect tab.is_visible(take_down)

  tap(tab, 60.0, 150.0)
  wait(200ms)
  expect not tab.is_visible(take_down)
}

// The wheel zooms on the pointer, and the keys zoom on the sight.
test "a wall goes on through a zoom that leaves its end where it was" {
  set_time_limit(120s)
  device = each(Device.mouse, Device.keyboard)
  tab = open_gray_table(:wall)
  tab.focus(canvas)
  tab.point_at(canvas, 170.0, 150.0)
  if device == :mouse {
    tab.pointer_down()
    tab.point_at(canvas, 210.0, 150.0)
    tab.scroll_by(canvas, 0.0, -100.0)
    tab.point_at(canvas, 210.0, 290.0)
  } else {
    tab.key_down("space")
    tab.press("down")
    tab.press("+")
    press_times(tab, "down", 8)
  }

  expect not shows_whole_table(tab)
  tab.press("escape")
  expect picture_round(tab, (210.0, 220.0)).any(is_wall)
}

test "a dragged pin follows the pointer through a zoom" {
  set_time_limit(120s)
  tab = open_table(width: 1000, height: 300)
  for key in ["p", "k"] { tab.press(key) }
  wait(9s)
  tab.point_at(canvas, 380.0, 100.0)
  tab.pointer_down()
  tab.point_at(canvas, 400.0, 100.0)
  press_times(tab, "+", 3)
  wait(200ms)
  tab.point_at(canvas, 404.0, 100.0)
  tab.pointer_up()
  wait(2s)
  expect has_one_pin(tab)

  tap(tab, 404.0, 100.0)
  wait(2s)
  expect has_no_pin(tab)
}

test "the spoon follows the pointer through a zoom" {
  set_time_limit(120s)
  tab = open_gray_table(:stir)
  tab.point_at(canvas, 100.0, 80.0)
  tab.pointer_down()
  tab.press("+")
  wait(200ms)
  tab.point_at(canvas, 200.0, 120.0)
  wait(1s)

  // The handle runs down and to the right of the pointer.
  look(tab)
  expect colors_along(tab, (240.0, 150.0), (2.0, 1.5), 8).all(is_silver)
}

type ViewChange = escape | minus | zero | wheel_out | wheel_partly | other_device | button | resize

fn change_view(tab: BrowserTab, device: Device, change: ViewChange) {
  match change {
    :escape => tab.press("escape")
    :minus => press_times(tab, "-", 2)
    :zero => tab.press("0")
    :wheel_out => for _ in 0..10 { tab.scroll_by(canvas, 0.0, 300.0) }
    :wheel_partly => {
      if device == :keyboard { tab.point_at(canvas, 400.0, 280.0) }
      for _ in 0..2 { tab.scroll_by(canvas, 0.0, 300.0) }
    }
    :other_device => if device == :mouse {
      press_times(tab, "right", 12)
    } else {
      drag(tab, (400.0, 280.0), (100.0, 100.0))
    }
    :button => tab.press_in("Show all", "enter")
    :resize => tab.resize(1000, 484)
  }
}

// It doesn't say which changes end the drag. A wall that jumped would cross the square round it.
test "however the view changes in mid-drag, a wall is laid only where it was drawn" {
  set_time_limit(120s)
  (device, change) =
    (each(Device.mouse, Device.keyboard), ViewChange.all[each(0..ViewChange.all.size)])
  tab = open_gray_table(:wall)
  (x, y) = zoom_in_and_drag(tab, device)
  change_view(tab, device, change)
  wait(200ms)
  nudge_and_let_go(tab, device)

  tab.resize(420, 484)
  tab.press("escape")
  wait(12s)
  look(tab)
  expect colors_in(tab, (x - 5.0, y - 5.0), 10).any(is_wall)
  for side in [-30.0, 30.0] {
    expect not colors_along(tab, (x - 30.0, y + side), (2.0, 0.0), 31).any(is_wall)
    expect not colors_along(tab, (x + side, y - 30.0), (0.0, 2.0), 31).any(is_wall)
  }
}
