// The tables, walls and worlds that tests share, and the ways to run and count them.
import shading { Vec2 }
import ./beads { Senses }
import ./feelers { Feelers }
import ./hand { Hand }
import ./lattice { Lattice }
import ./ledger { Cell, Ledger }
import ./pens { Pens }
import ./tidiness
import ./walls { Walls }
import ./world { World }

pub const small_table = Lattice { columns: 44, rows: 34 }
pub const full_table = Lattice { columns: 155, rows: 96 }

// ## Walls

pub fn row_of(shape: Lattice, row: Size) -> List<Cell> {
  List<Cell>.filled_by(shape.columns, column => row * shape.columns + column)
}

pub fn column_of(shape: Lattice, column: Size) -> List<Cell> {
  List<Cell>.filled_by(shape.rows, row => row * shape.columns + column)
}

// The cells that are just inside a circle.
pub fn ring_of(shape: Lattice, radius: F32) -> List<Cell> {
  inside = List.filled_by(
    shape.cell_count(),
    cell => (shape.center(cell) - shape.size() / 2.0).length() < radius,
  )
  List<Cell>
    .filled_by(shape.cell_count(), cell => cell)
    .filter(cell => inside[cell] and shape.beside(cell).any(other => not inside[other]))
}

// The pens of a table that has a wall in each of these cells.
pub fn pens_with(shape: Lattice, walled: [Cell]) -> Pens {
  Pens.of(shape, List.filled_by(shape.cell_count(), cell => walled.has(cell)))
}

pub fn walls_of(shape: Lattice, drawn: [List<Cell>]) -> Walls {
  var walls = Walls.new(shape)
  for older, wall in drawn {
    for cell in wall { expect walls.lay(cell, older) }
  }

  walls
}

// This has a corridor one cell wide, a strip along the rim and a pen of one cell.
pub fn awkward_walls() -> Walls {
  walls_of(small_table, [
    row_of(small_table, 1), row_of(small_table, 20), row_of(small_table, 22),
    column_of(small_table, 30), small_table.beside(450),
  ])
}

// ## Worlds

// Every bead has come to rest, and no ant has moved yet.
pub fn settled_world(seed: Int) -> World {
  var world = World.new(small_table, seed)
  run_for(edit world, 15, pace: 0.0)
  world
}

// Its second pen is a ring that has more beads than cells.
pub fn world_with_overfull_pen() -> World {
  var world = settled_world(2)

  // Each ring sweeps some of the beads inward.
  for k in 0..6 {
    if k > 1 { world.take_down(0) }
    expect world.build(ring_of(small_table, 7.0 - F32(k) * 0.8), world.walls.standing.size)
    run_for(edit world, 2, pace: 0.0)
  }

  world.take_down(0)
  world
}

pub fn run_for(edit world: World, seconds: Int, pace: F32 = 1.0) {
  for _ in 0..seconds * 20 { world.step(0.05, pace) }
}

// The spoon lashes to and fro between two places.
pub fn stir_hard(edit world: World, from: Vec2, to: Vec2) {
  for k in 0..30 {
    world.dip_spoon(if k % 2 == 0 { from } else { to }, 6.0)
    world.step(0.1, 6.0)
  }

  world.let_go()
}

// A whole drag with the Wall tool.
pub fn build_along(edit world: World, path: [Vec2]) {
  var hand = Hand()
  hand.use(:wall, :grab(path[0]), edit world, 3.0)
  for to in path[1..] { hand.use(:wall, :drag(to), edit world, 3.0) }
  hand.use(:wall, :release, edit world, 3.0)
}

// ## Counting

// Counts the beads as a person would, by looking in each cell, in each ant's jaws and at what's
// loose.
pub fn census(book: Ledger) -> List<(beads.Hue, Int, Int)> {
  var found = book.cells.filter_map(held => held) + book.jaws.filter_map(held => held)
  for bead, place in book.places {
    if place is :loose { found.push(bead) }
  }

  found
    .map(bead => book.kinds[bead])
    .map(kind => (kind.hue, Int(kind.size), Int(kind.shine)))
    .sorted()
}

// The numbers of ants and of beads in each pen, by where they're seen.
pub fn count_by_pen(world: World) -> List<(Int, Int)> {
  var counts = List.filled(world.pens.count, (0, 0))
  for ant in world.ants { counts[pen_under(world, ant.at)].0 += 1 }
  for body in world.bodies { counts[pen_under(world, body.at)].1 += 1 }
  counts
}

pub fn pen_under(world: World, at: Vec2) -> Size {
  world.pens.at(world.shape.cell_at(at)) else panic("something is on a wall")
}

// How well sorted the table is by these traits, whatever the ants notice and whatever is pinned.
pub fn sorted_by(world: World, senses: Senses) -> Int {
  tidiness.percent_sorted(world.book, Feelers { shape: world.shape, senses })
}
