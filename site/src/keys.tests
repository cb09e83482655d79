import test_tabs { open_tab }

// This goes through the list, so it covers a shortcut that's added later.
test "a key that's held down acts just once, unless it zooms" with test_tabs {
  command = commands[each(0..commands.size)]
  key = command.keys.replace("shift+", "").replace("plus", "+")
  tab = open_tab("/")
  if command.keys.starts_with("shift+") { tab.key_down("shift") }
  tab.key_down(key)

  // Whatever the key did is changed again, so that doing it a second time would show.
  if command.id != :help {
    for label in ["Stir", "Slow", "Zoom in"] { tab.click(label) }
  }

  before = tab.screen()
  tab.key_repeat(key)
  if command.id is not :zoom(_) { expect tab.screen() == before }
}

test "a zoom key that's held down goes on zooming" with test_tabs {
  tab = open_tab("/")
  tab.key_down("+")
  for _ in 0..6 { tab.key_repeat("+") }
  expect tab.is_disabled("Zoom in")
}
