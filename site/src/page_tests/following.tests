// The Follow tool, and the followed ant's card.
import test_tabs { BrowserTab, becomes_true, css, wait }
import ./viewer { canvas, colors_along, is_on, is_ring, look, open_table, shows_whole_table, tap }

with test_tabs

test "the view closes in on a followed ant, and slows down until it's let go" {
  set_time_limit(120s)
  tab = open_table()
  tab.click("Follow")
  wait(9s)
  tap(tab, 210.0, 120.0)
  wait(3s)
  expect is_on(tab, "Slow")
  expect becomes_true(30s, () => tab.has_text(css(".thought"), "Urge to put down"))
  expect tab.has_text(css(".thought"), "Carrying a ")
  expect tab.texts(css(".gauge .muted")) == ["Match here", "Urge to put down"]

  // The card leaves 215 pixels for a view that's 18 cells high, so the ring's radius is 18.
  tab.click("Pause")
  wait(2s)
  look(tab)
  expect colors_along(tab, (185.0, 107.0), (1.0, 0.0), 15).any(is_ring)
  expect colors_along(tab, (221.0, 107.0), (1.0, 0.0), 15).any(is_ring)

  tab.click("Slow")
  tab.click("Let it go")
  expect tab.count(css(".thought")) == 0 and is_on(tab, "Play")
}

fn follow_at(pace: Str) -> BrowserTab {
  tab = open_table()
  tab.click(pace)
  tab.click("Follow")
  wait(200ms)
  tap(tab, 210.0, 120.0)
  wait(2s)
  expect tab.count(css(".thought")) == 1 and not shows_whole_table(tab)
  tab
}

test "letting an ant go brings back the whole table, and the pace unless another was chosen" {
  set_time_limit(120s)
  tab = follow_at("Hurry")
  expect is_on(tab, "Slow")

  has_chosen = each(false, true)
  if has_chosen { tab.click("Play") }
  tab.click("Let it go")
  wait(200ms)
  expect is_on(tab, if has_chosen { "Play" } else { "Hurry" }) and shows_whole_table(tab)
}

test "ants that are paused stay paused while one is followed, and after" {
  set_time_limit(120s)
  tab = follow_at("Pause")
  expect is_on(tab, "Pause")

  tab.click("Let it go")
  wait(200ms)
  expect is_on(tab, "Pause") and shows_whole_table(tab)
}

test "another tool lets the ant go and brings back the pace, but leaves the view zoomed in" {
  set_time_limit(120s)
  tab = follow_at("Hurry")
  tab.click("Pin")
  wait(200ms)
  expect tab.count(css(".thought")) == 0 and is_on(tab, "Hurry") and not shows_whole_table(tab)
}

test "over a taken cell the card says that there's no room, and the picture keeps its size" {
  set_time_limit(120s)
  (width, height) = each((1280, 800), (360, 640))
  tab = open_table()
  tab.click("Follow")
  wait(9s)
  tap(tab, 210.0, 120.0)
  tab.resize(width, height)
  card = css(".thought")
  expect becomes_true(30s, () => tab.has_text(card, "No room here"))
  expect tab.has_text(card, "Carrying a ") and not tab.has_text(card, "Urge to put down")
  expect tab.texts(css(".gauge .muted")) == ["Match here"] and tab.count(css("progress")) == 1
  expect not tab.overflows_horizontally(card)
  boxes = (tab.bounding_box(canvas), tab.bounding_box(card), tab.bounding_box("Let it go"))

  expect becomes_true(30s, () => tab.has_text(card, "Urge to put down"))
  expect not tab.has_text(card, "No room here") and tab.count(css("progress")) == 2
  expect (tab.bounding_box(canvas), tab.bounding_box(card), tab.bounding_box("Let it go")) == boxes
}

test "the card says what came of each urge, and the picture keeps its size throughout" {
  set_time_limit(120s)
  (width, height) = each((1280, 800), (360, 640))
  tab = open_table()
  for key in ["f", "h"] { tab.press(key) }
  wait(12s)
  tap(tab, 210.0, 120.0)
  tab.resize(width, height)
  wait(200ms)
  tab.click("Play")
  (card, picture) = (css(".thought"), tab.bounding_box(canvas))
  for (doing, urge, outcome) in [
    ("Inspecting a ", "Urge to pick up", "Left it"),
    ("Inspecting a ", "Urge to pick up", "Picked it up"),
    ("Carrying a ", "Urge to put down", "Kept it"),
    ("Carrying a ", "Urge to put down", "Put it down"),
  ] {
    expect becomes_true(2m, () => tab.texts(css(".outcome")) == [outcome])
    expect tab.texts(css(".gauge .muted")) == ["Match here", urge] and tab.has_text(card, doing)
    expect tab.bounding_box(canvas) == picture and not tab.overflows_horizontally(card)
    for other in tab.bounding_boxes(css(".thought > :not(.outcome)")) {
      expect not other.overlaps(tab.bounding_box(css(".outcome")))
    }
  }

  expect becomes_true(2m, () => tab.has_text(card, "<1%") and tab.has_text(card, "Kept it"))
  tab.click("Pause")
  tab.press("x")
  wait(200ms)
  expect tab.count(css(".gauge, .outcome")) == 0 and tab.bounding_box(canvas) == picture
}

test "on a phone, the card isn't in front of the ant that it's about" {
  set_time_limit(120s)
  tab = open_table(width: 375, height: 553)
  tab.click("Follow")
  tap(tab, 180.0, 150.0)
  wait(200ms)

  // The view keeps the ant in its middle.
  table_box = tab.bounding_box(canvas)
  expect tab.bounding_box(css(".thought")).y > table_box.y + table_box.height / 2.0
}

// The view stops at the rim, so a followed ant may be anywhere in the picture.
test "in any window, the card covers none of the picture, and holds still as its words change" {
  set_time_limit(120s)
  tab = open_table()
  tab.click("Follow")
  tap(tab, 210.0, 120.0)
  for (width, height) in [(360, 640), (640, 360), (800, 360), (1160, 700)] {
    tab.resize(width, height)
    tab.click("Hurry")
    expect becomes_true(30s, () => tab.count(css(".gauge")) == 0)
    (card, button) = (tab.bounding_box(css(".thought")), tab.bounding_box("Let it go"))
    expect not card.overlaps(tab.bounding_box(canvas))

    expect becomes_true(30s, () => tab.count(css(".gauge")) == 2)
    expect (tab.bounding_box(css(".thought")), tab.bounding_box("Let it go")) == (card, button)
    expect not tab.overflows_horizontally(css(".thought"))
  }
}
