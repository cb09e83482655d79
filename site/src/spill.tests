import ./hand { build_along }
import ./lattice { Lattice }
import ./ledger { census }
import ./pens { column_of, row_of }
import ./walls { Walls, walls_of }
import ./world { World, count_by_pen, full_table, run_for }

fn walls_along(shape: Lattice, strokes: [(Vec2, Vec2)]) -> Walls {
  var world = World.new(shape, 0)
  for (from, to) in strokes { build_along(edit world, [from, to]) }
  world.walls
}

// Goes by where the beads are seen.
fn expect_shares(world: World) {
  (counts, open) = (count_by_pen(world), world.shape.cell_count() - world.walls.covered)
  for pen, cells in world.feelers.pens.cells(world.shape) {
    share = world.bodies.size * cells.size
    if cells.size >= 150 { expect share <= counts[pen].1 * open * 2 <= share * 3 }
  }
}

fn cut_corners() -> Walls {
  size = full_table.size()
  walls_along(
    full_table,
    [vec2(0.0, 0.0), vec2(1.0, 0.0), vec2(0.0, 1.0), vec2(1.0, 1.0)].map(corner => {
      inward = corner * -2.0 + 1.0
      (corner * size + inward * vec2(21.0, -1.0), corner * size + inward * vec2(-1.0, 21.0))
    }),
  )
}

test "a spill fills a pen in each corner, and a shake leaves each its beads" {
  set_time_limit(120s)
  var world = World.within(cut_corners(), each(1, 2, 3))
  spilled = census(world.book)
  run_for(edit world, 15)
  counts = count_by_pen(world)
  expect counts.size == 5 and census(world.book) == spilled
  for corner in [0, 154, 95 * 155, 96 * 155 - 1] {
    pen = world.feelers.pens.at(corner) else panic("the corner is open")
    expect 195 < world.feelers.pens.cells(full_table)[pen].size < 230
    expect 52 <= counts[pen].1 <= 154
  }

  for cell, held in world.book.cells { expect held is none or not world.walls.is_walled[cell] }

  world.shake()
  run_for(edit world, 5)
  expect count_by_pen(world) == counts
}

fn panes(shape: Lattice, across: Int, down: Int) -> Walls {
  columns = List.filled_by(across - 1, k => column_of(shape, (k + 1) * shape.columns / across))
  walls_of(
    shape,
    columns + List.filled_by(down - 1, k => row_of(shape, (k + 1) * shape.rows / down)),
  )
}

test "a spill gives each of 24 panes its share, on a wide table or an upright one" {
  set_time_limit(120s)
  shape = each(full_table, Lattice { columns: 96, rows: 155 }, Lattice { columns: 55, rows: 110 })
  (across, down) = each((6, 4), (4, 6))
  var world = World.within(panes(shape, across, down), 1)
  run_for(edit world, 15)
  expect world.feelers.pens.count == 24
  expect_shares(world)
}
