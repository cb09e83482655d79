import shading { vec2 }

const whole = Camera { window: vec2(800.0, 600.0), table_size: vec2(100.0, 50.0) }
const start = whole.place_at(100.0, 200.0)

// Moves the pointer to this column of pixels, and says whether that grabs.
fn grabs(edit press: Press, tool: Tool, x: F64) -> Bool {
  made = press.drag(tool, start, :pointer(x, 200.0), whole)
  expect made.last() == Gesture.drag(whole.place_at(x, 200.0))
  made[0] == :grab(start)
}

test "a drag with the Pin or Wall tool grabs once, and again only after a change of tool" {
  tool = each(Tool.pin, Tool.wall)
  var press = Press(:pointer(100.0, 200.0), whole)
  expect press.is_still() and press.reached == start
  expect not grabs(edit press, each(Tool.stir, Tool.follow), 110.0) and not press.is_still()

  press.change_tool()
  expect grabs(edit press, tool, 120.0) and not grabs(edit press, tool, 130.0)

  press.change_tool()
  expect grabs(edit press, tool, 140.0)
}

test "a press that's spent neither taps nor drags, even after a change of tool" (tool: Tool) {
  var press = Press(:space, whole)
  press.spend()
  press.change_tool()
  expect not press.is_still() and press.drag(tool, start, :space, whole).is_empty()
}

test "only a wall is lost when the view slips by over half a cell" (tool: Tool) {
  // The first zoom moves the place under the pointer by 0.39 cells, and the second by 0.58.
  (scale, has_slipped) = each((1.01, false), (1.015, true))
  var press = Press(:pointer(100.0, 300.0), whole), closer = copy whole
  closer.zoom_by(scale)
  expect press.follow_view(tool, closer) == not (has_slipped and tool == :wall)
}
