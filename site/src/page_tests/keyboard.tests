// The shortcuts, Help, and working without a pointer.
import test_tabs { css, open_tab, wait }
import ../hand { Tool }
import ../keys { commands }
import ./viewer { canvas, is_on, open_table }

with test_tabs

test "the keys work the controls, and the help lists them" {
  tab = open_tab("/")
  for key in ["p", "1", "3", "e", "k"] { tab.press(key) }
  for label in ["Pin", "Shine", "See as the ants do", "Pause"] { expect is_on(tab, label) }

  expect tab.count(css("[aria-pressed=true]")) == 4

  tab.press("?")
  expect tab.is_visible("Nobody is in charge") and tab.is_visible("Notice shine")
  expect tab.has_text(css(".help dl"), "Wall") and tab.has_text(css(".help"), "With the Wall tool")
  expect tab.has_text(css(".help dl"), "Shake the table")
  tab.click("Back to the table")
  expect not tab.is_visible("Nobody is in charge")
}

// A tool's hint goes once one of its gestures has been passed to the world.
test "every tool can be used from the keyboard, by a tap or by a drag" {
  set_time_limit(120s)
  tab = open_table()
  for tool in Tool.all {
    for is_drag in [false, true] {
      tab.reload()
      tab.press_in(tool.label, "enter")
      tab.press_in(canvas, "up")
      wait(200ms)
      expect tab.is_visible(tool.hint)

      tab.key_down("space")
      if is_drag { tab.press("down") } else { tab.key_up("space") }
      wait(200ms)
      expect not tab.is_visible(tool.hint)
      if is_drag { tab.key_up("space") }
    }
  }
}

test "the ants stay paused if the key is held down" {
  tab = open_tab("/")
  tab.key_down("k")
  tab.key_repeat("k")
  tab.key_up("k")
  expect is_on(tab, "Pause")
}

// This goes through the list, so it covers a shortcut that's added later.
test "a key that's held down acts just once, unless it zooms" {
  command = commands[each(0..commands.size)]
  key = command.keys.replace("shift+", "").replace("plus", "+")
  tab = open_tab("/")
  if command.keys.starts_with("shift+") { tab.key_down("shift") }
  tab.key_down(key)

  // Whatever the key did is changed again, so that doing it a second time would show.
  if command.id != :help {
    for label in ["Stir", "Slow", "Zoom in"] { tab.click(label) }
  }

  before = tab.screen()
  tab.key_repeat(key)
  if command.id is not :zoom(_) { expect tab.screen() == before }
}

test "a zoom key that's held down goes on zooming" {
  tab = open_tab("/")
  tab.key_down("+")
  for _ in 0..6 { tab.key_repeat("+") }
  expect tab.is_disabled("Zoom in")
}
