const whole = Camera { window: vec2(800.0, 600.0), table_size: vec2(100.0, 50.0) }

test "at first the whole table shows, in the middle of the window and unstretched" {
  seen = whole.seen()
  expect (seen.top_left + seen.size / 2.0 - vec2(50.0, 25.0)).length() < 0.01
  expect seen.size.x.is_near(104.8, 0.01) and seen.size.y.is_near(78.6, 0.01)
}

test "zooming keeps the same place under the pointer" {
  var closer = copy whole
  closer.move(Motion { x: 500.0, y: 320.0, scale: 4.0 })
  expect (closer.place_at(500.0, 320.0) - whole.place_at(500.0, 320.0)).length() < 0.01
  expect closer.seen().size.x.is_near(26.2, 0.01)

  closer.zoom_by(0.0)
  expect closer.seen() == whole.seen()
}
