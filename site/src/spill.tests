import ./fixtures {
  awkward_walls, build_along, census, column_of, count_by_pen, full_table, row_of, run_for,
  small_table, walls_of,
}
import ./lattice { Lattice }
import ./walls { Walls }
import ./world { World }

test "a spill empties the jar, and every bead comes to rest in a cell of its own" {
  var world = World.new(small_table, 1)
  run_for(edit world, 1, pace: 0.0)
  expect 100 < world.jar.poured < 200

  run_for(edit world, 19, pace: 0.0)
  expect world.book.cells.count(held => held is not none) == 718
  for bead, place in world.book.places {
    expect place == :lying(small_table.cell_at(world.bodies[bead].at))
  }
}

test "a spill reaches every quarter of the table, whichever way round that is" {
  shape = each(small_table, Lattice { columns: 26, rows: 58 })
  var world = World.new(shape, 2)
  run_for(edit world, 10, pace: 0.0)
  middle = shape.size() / 2.0
  (is_left, is_top) = (each(true, false), each(true, false))
  expect world.bodies.count(
    body => (body.at.x < middle.x) == is_left and (body.at.y < middle.y) == is_top
  ) > 100
}

// ## Among walls

test "a spill gives each pen its share of the ants, and leaves no bead on a wall" {
  var world = World.within(awkward_walls(), each(1, 2))
  run_for(edit world, 20, pace: 0.0)
  expect world.ants.size == 209 and world.book.places.all(place => place is :lying(_))

  counts = count_by_pen(world)
  open = small_table.cell_count() - world.walls.covered
  expect counts.size == 9 and counts.count(((_, beads)) => beads > 0) >= 6
  for pen, cells in world.pens.cells(small_table) {
    expect (counts[pen].0 * open - 209 * cells.size).abs() < open
  }
}

fn walls_along(shape: Lattice, strokes: [(Vec2, Vec2)]) -> Walls {
  var world = World.new(shape, 0)
  for (from, to) in strokes { build_along(edit world, [from, to]) }
  world.walls
}

// Goes by where the beads are seen.
fn expect_shares(world: World) {
  (counts, open) = (count_by_pen(world), world.shape.cell_count() - world.walls.covered)
  for pen, cells in world.pens.cells(world.shape) {
    share = world.bodies.size * cells.size
    if cells.size >= 150 { expect share <= counts[pen].1 * open * 2 <= share * 3 }
  }
}

fn cut_corners() -> Walls {
  size = full_table.size()
  walls_along(
    full_table,
    [vec2(0.0, 0.0), vec2(1.0, 0.0), vec2(0.0, 1.0), vec2(1.0, 1.0)].map(corner => {
      inward = corner * -2.0 + 1.0
      (corner * size + inward * vec2(21.0, -1.0), corner * size + inward * vec2(-1.0, 21.0))
    }),
  )
}

test "a spill fills a pen in each corner, and a shake leaves each its beads" {
  set_time_limit(120s)
  var world = World.within(cut_corners(), each(1, 2, 3))
  spilled = census(world.book)
  run_for(edit world, 15)
  counts = count_by_pen(world)
  expect counts.size == 5 and census(world.book) == spilled
  for corner in [0, 154, 95 * 155, 96 * 155 - 1] {
    pen = world.pens.at(corner) else panic("the corner is open")
    expect 195 < world.pens.cells(full_table)[pen].size < 230
    expect 52 <= counts[pen].1 <= 154
  }

  for cell, held in world.book.cells { expect held is none or not world.walls.is_walled[cell] }

  world.shake()
  run_for(edit world, 5)
  expect count_by_pen(world) == counts
}

fn panes(shape: Lattice, across: Int, down: Int) -> Walls {
  columns = List.filled_by(across - 1, k => column_of(shape, (k + 1) * shape.columns / across))
  walls_of(
    shape,
    columns + List.filled_by(down - 1, k => row_of(shape, (k + 1) * shape.rows / down)),
  )
}

test "a spill gives each of 24 panes its share, on a wide table or an upright one" {
  set_time_limit(120s)
  shape = each(full_table, Lattice { columns: 96, rows: 155 }, Lattice { columns: 55, rows: 110 })
  (across, down) = each((6, 4), (4, 6))
  var world = World.within(panes(shape, across, down), 1)
  run_for(edit world, 15)
  expect world.pens.count == 24
  expect_shares(world)
}

test "among walls, each bead is seen to leave the jar and travel, whatever happens on the way" {
  var world = World.within(panes(small_table, 2, 2), 1)
  upset = each("nothing", "shake", "build", "take down")
  for frame in 0..600 {
    (seen, poured) = (world.bodies.map(body => body.at), world.jar.poured)
    if frame == 150 {
      match upset {
        "shake" => world.shake()
        "build" => expect world.build(column_of(small_table, 15), 2)
        "take down" => world.take_down_all()
        else => {}
      }
    }

    world.step(0.02, 0.0)
    for bead, body in world.bodies[..world.jar.poured] {
      if bead < poured {
        expect (body.at - seen[bead]).length() < 2.0
      } else {
        expect (body.at - world.jar.mouth()).length() < world.jar.neck()
      }
    }
  }

  expect world.book.places.all(place => place is :lying(_))
}

// These are percentages of the table's sides, and a stroke runs through two such places to the rim.
type Percent = Int where 0 <= it <= 100
data Stroke { x: Percent, y: Percent, to_x: Percent, to_y: Percent }
type Strokes = List<Stroke> where it.size <= 4
type Length = Int where 26 <= it <= 80

// Each takes half a second, so they all come while beads are still on their way.
type Meddling = wait | shake | stir(Percent, Percent)
type Meddlings = List<Meddling> where it.size <= 16

fn place(shape: Lattice, x: Percent, y: Percent) -> Vec2 {
  shape.size() * vec2(F32(x), F32(y)) / 100.0
}

test "whatever the walls, and however a spill is stirred or shaken, each pen gets its share" (
  columns: Length,
  rows: Length,
  first: Stroke,
  others: Strokes,
  meddlings: Meddlings,
) {
  set_time_limit(120s)
  shape = Lattice { columns, rows }
  lines = ([first] + others).map(stroke => {
    (from, to) = (place(shape, stroke.x, stroke.y), place(shape, stroke.to_x, stroke.to_y))
    way = (to - from).normalize() else vec2(1.0, 0.0)
    (from - way * 120.0, from + way * 120.0)
  })

  var world = World.within(walls_along(shape, lines), first.x)
  for meddling in meddlings {
    match meddling {
      :wait => {}
      :shake => world.shake()
      :stir(x, y) => world.dip_spoon(place(shape, x, y), 8.0)
    }

    for _ in 0..10 { world.step(0.05, 6.0) }
  }

  world.let_go()
  run_for(edit world, 15)
  expect_shares(world)
}
