import shading { vec2 }
import ./fixtures {
  census, column_of, count_by_pen, row_of, run_for, settled_world, small_table, stir_hard,
  world_with_overfull_pen,
}
import ./world { World }

const shape = Lattice { columns: 10, rows: 10 }
type Spot = Int where 0 <= it < 100

fn cells_of(spots: [Spot]) -> List<Cell> { spots.map(spot => Cell(spot)) }

// Says that something has stayed put, or else has gone from a walled cell to the nearest open one
// of its pen, or of any pen if none is left. It goes by a ruler.
fn is_fair_move(from: Cell, to: Cell, before: Pens, after: Pens) -> Bool {
  if after.is_open(from) { return to == from }
  open = List<Cell>.filled_by(100, cell => cell).filter(cell => after.is_open(cell))
  own = open.filter(cell => before.at(cell) == before.at(from))
  allowed = if own.is_empty() { open } else { own }
  distance = (shape.center(to) - shape.center(from)).length()
  allowed.has(to)
    and allowed.all(cell => (shape.center(cell) - shape.center(from)).length() > distance - 0.001)
}

test "a new wall moves just what's in its way, to the nearest open cell of its pen" (
  pins: List<Spot>,
  lines: List<List<Spot>>,
) {
  var world = World.new(shape, 1)
  run_for(edit world, 15, pace: 0.0)
  for spot in pins.filter(spot => spot < 48) { world.toggle_pin(spot) }
  expect world.build(shape.beside(44) + [2, 11, 21, 20], 0)
  for line in [each(List<Cell>(), [44], [0, 1, 10])] + lines.map(cells_of) {
    world.dip_spoon(vec2(8.0, 2.0), 2.0)
    world.step(0.1)
    before = copy world
    _ = world.build(line, world.walls.standing.size)
    (was, now) = (before.pens, world.pens)
    for id, ant in world.ants {
      expect is_fair_move(before.ants[id].cell, shape.cell_at(ant.at), was, now)
    }

    for bead, body in world.bodies {
      :over(from) = before.bodies[bead].course else panic("every bead has rested")
      expect body.course is :over(to) and is_fair_move(from, to, was, now)
      expect now.is_open(shape.cell_at(body.at))
      if now.is_open(from) { expect world.book.places[bead] == before.book.places[bead] }
    }

    expect world.book.jaws == before.book.jaws and world.pinned() == before.pinned()
    expect census(world.book) == census(before.book)
  }
}

test "the beads that a pen has no room for stay loose in it, until its wall comes down" {
  var world = world_with_overfull_pen()
  run_for(edit world, 20, pace: 0.0)
  room = world.pens.cells(small_table)[1].size
  penned = count_by_pen(world)[1].1
  expect penned > room and world.book.places.count(place => place is :loose) == penned - room

  world.take_down_all()
  run_for(edit world, 20, pace: 0.0)
  expect world.book.places.all(place => place is :lying(_))
}

test "a wall that's built in mid-spill lets the beads from the jar pass" {
  var world = World.new(small_table, 3)
  run_for(edit world, 2, pace: 0.0)
  expect world.build(column_of(small_table, 20), 0)
  run_for(edit world, 18, pace: 0.0)
  expect world.book.places.all(place => place is :lying(_))
  expect count_by_pen(world).all(((_, beads)) => beads > 200)
}

test "a pin that's freed and stirred before it's seen to arrive stays in its new pen" {
  var world = settled_world(4)
  expect world.build(row_of(small_table, 17), 0)
  bead = world.bead_near(vec2(10.0, 5.0), 5.0) else panic("no bead is near")
  world.move_pin(bead, vec2(10.0, 25.0))
  world.toggle_pin(bead)
  stir_hard(edit world, vec2(10.0, 5.0), vec2(10.0, 25.0))
  expect world.pens.at(small_table.cell_at(world.bodies[bead].at)) == 1
}

test "once its walls are down, a table goes on just as if it had never had them" {
  var plain = World.new(small_table, 5)
  run_for(edit plain, 15, pace: 4.0)
  var cleared = copy plain
  bare = row_of(small_table, 0)
    .filter(cell => plain.book.cells[cell] is none and not plain.ants.any(ant => ant.cell == cell))
  expect cleared.build(bare, 0) and cleared.walls.covered > 5
  if each(true, false) { cleared.take_down(0) } else { cleared.take_down_all() }

  stir_hard(edit plain, vec2(0.0, 0.0), vec2(44.0, 9.0))
  stir_hard(edit cleared, vec2(0.0, 0.0), vec2(44.0, 9.0))
  expect cleared.book == plain.book and cleared.ants == plain.ants
}
