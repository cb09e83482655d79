const small_table = Lattice { columns: 44, rows: 34 }

fn run_for(edit world: World, seconds: Int) {
  for _ in 0..seconds * 20 { world.step(0.05) }
}

test "a spill empties the jar, and every bead comes to rest in a cell of its own" {
  var world = World.new(small_table, 1)
  run_for(edit world, 1)
  expect 100 < world.jar.poured < 200

  run_for(edit world, 19)
  expect world.book.cells.count(held => held is not none) == 718
  for bead, place in world.book.places {
    expect place == :lying(small_table.cell_at(world.bodies[bead].at))
  }
}

test "a spill reaches every quarter of the table, whichever way round that is" {
  shape = each(small_table, Lattice { columns: 26, rows: 58 })
  var world = World.new(shape, 2)
  run_for(edit world, 10)
  middle = shape.size() / 2.0
  (is_left, is_top) = (each(true, false), each(true, false))
  expect world.bodies.count(
    body => (body.at.x < middle.x) == is_left and (body.at.y < middle.y) == is_top
  ) > 100
}
