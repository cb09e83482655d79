const whole = Camera { window: vec2(800.0, 600.0), table_size: vec2(100.0, 50.0) }

test "at first the whole table shows, in the middle of the window and unstretched" {
  seen = whole.seen()
  expect (seen.top_left + seen.size / 2.0 - vec2(50.0, 25.0)).length() < 0.01
  expect seen.size.x.is_near(104.8, 0.01) and seen.size.y.is_near(78.6, 0.01)
}

test "zooming keeps the same place under the pointer" {
  var closer = copy whole
  closer.move(Motion { x: 500.0, y: 320.0, scale: 4.0 })
  expect (closer.place_at(500.0, 320.0) - whole.place_at(500.0, 320.0)).length() < 0.01
  expect closer.seen().size.x.is_near(26.2, 0.01)

  closer.zoom_by(0.0)
  expect closer.seen() == whole.seen()
}

// A key's motion is the picture's, so the sight goes the other way.
fn arrow(way: Vec2) -> Motion {
  Motion { x: 400.0, y: 300.0, dx: F64(-way.x), dy: F64(-way.y) }
}

type Across = Int where 0 <= it <= 100
type Down = Int where 0 <= it <= 50

test "the keys bring the sight to any place on the table, and it stays in the window" (
  x: Across,
  y: Down,
) {
  var camera = copy whole
  goal = vec2(F32(x), F32(y))
  for scale in [1.0, most_zoom] {
    before = camera.sighted()
    camera.steer(Motion { x: 400.0, y: 300.0, scale })
    expect (camera.sighted() - before).length() < 0.01

    for _ in 0..60 {
      gap = goal - camera.sighted()
      camera.steer(
        arrow(if gap.x.abs() > gap.y.abs() { vec2(gap.x, 0.0) } else { vec2(0.0, gap.y) })
      )
      expect 0.0 < camera.sight.x < 1.0 and 0.0 < camera.sight.y < 1.0
    }
  }

  expect (camera.sighted() - goal).length() < 0.4
}
