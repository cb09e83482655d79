// How the ants sort a whole table, with and without walls.
import shading { vec2 }
import ./fixtures {
  awkward_walls, count_by_pen, full_table, pen_under, ring_of, row_of, run_for, small_table,
  sorted_by, stir_hard, walls_of,
}
import ./lattice

const each_sense = [Senses { hue: true }, Senses { size: true }, Senses { shine: true }]

test "the ants sort by the trait that they notice, and by no other" {
  noticed = each_sense[each(0..3)]
  var world = World.new(small_table, 3)
  world.notice(noticed)
  run_for(edit world, 30, pace: 4.0)
  for senses in each_sense {
    expect if senses == noticed {
      sorted_by(world, senses) > 70
    } else {
      sorted_by(world, senses) < 25
    }
  }
}

// An ant with a bead has come to a free cell, with `alike` beads of the same size within its reach.
data Arrival { alike: Size, has_dropped: Bool }

// Watches from outside, by where the ants and the beads are.
fn watch_arrivals(edit world: World, seconds: Int) -> List<Arrival> {
  within_reach = lattice.offsets_within(2.7)
  var arrivals = List<Arrival>()
  for _ in 0..seconds * 20 {
    before = copy world
    world.step(0.05)
    for id, ant in world.ants {
      expect (ant.at != before.ants[id].at) == (before.ants[id].pause <= 0.0)
      bead = before.book.jaws[id] else continue
      if ant.cell == before.ants[id].cell or before.book.cells[ant.cell] is not none { continue }

      // Another ant got there first.
      if world.book.cells[ant.cell] is some(other) and other != bead { continue }
      alike = within_reach
        .filter_map(offset => before.book.cells[try small_table.neighbor(ant.cell, offset)])
        .count(other => world.book.kinds[other].size == world.book.kinds[bead].size)
      arrivals.push(Arrival { alike, has_dropped: world.book.jaws[id] is none })
    }
  }

  arrivals
}

test "the more of its own size lie round a cell, the more often an ant leaves a bead there" {
  var world = World.new(small_table, 11)
  world.notice(Senses { size: true })
  run_for(edit world, 10, pace: 4.0)
  arrivals = watch_arrivals(edit world, 30)
  percents = [0, 1, 2].map(band => {
    in_band = arrivals.filter(arrival => arrival.alike / 8 == band)
    in_band.count(arrival => arrival.has_dropped) * 100 / in_band.size
  })

  expect percents[0] < 20 and 50 < percents[1] < 100 and percents[2] == 100
}

// A gap deep inside a heap is too rare to wait for, so this lays out a heap that's full of them.
test "no ant walks past a gap in the middle of a heap of its bead's kind" {
  var world = World.new(small_table, 12)
  kind = world.book.kinds[0]
  world.book = Ledger.new(world.book.kinds.map(_ => kind), world.book.cells.size, world.ants.size)
  for id in 0..world.ants.size {
    world.book.settle(id, 0)
    world.book.lift(id, 0)
  }

  for k in 0..world.book.kinds.size - world.ants.size {
    world.book.settle(world.ants.size + k, k + k / 12)
  }

  deep_inside = watch_arrivals(edit world, 15).filter(arrival => arrival.alike >= 26)
  expect deep_inside.size >= 10 and deep_inside.all(arrival => arrival.has_dropped)
}

test "the ants stay on the table, and a carried bead goes with its ant" {
  var world = World.new(small_table, 4)
  run_for(edit world, 15)
  expect world.ants.all(ant => small_table.has(ant.at))
  expect world.book.jaws.count(held => held is not none) > 20
  for id, held in world.book.jaws {
    if held is some(bead) { expect world.bodies[bead].at == world.ants[id].at }
  }
}

test "ants don't pile up in the corners" {
  var world = World.new(small_table, 5)
  run_for(edit world, 15, pace: 4.0)
  middle = small_table.size() / 2.0
  cornered = world.ants.count(ant => (middle - (ant.at - middle).abs()).length() < 2.0)
  expect cornered < world.ants.size / 20
}

// ## Walls

test "ants and beads stay in their pens, however hard they're hurried and stirred" {
  var world = World.within(awkward_walls(), 3)
  run_for(edit world, 20, pace: 0.0)
  before = count_by_pen(world)
  for y in [F32(1.0), 9.0, 18.5] {
    stir_hard(edit world, vec2(0.0, y), vec2(44.0, y))
    stir_hard(edit world, vec2(y * 2.0, 0.0), vec2(30.0, 29.0))
    expect count_by_pen(world) == before
  }

  run_for(edit world, 15, pace: 6.0)
  expect count_by_pen(world) == before
}

test "nothing gets through a wall that closes no pen" {
  var world = World.within(walls_of(small_table, [row_of(small_table, 17)[1..]]), 4)
  run_for(edit world, 20, pace: 0.0)
  wall_y = small_table.center(17 * 44).y
  for k in 0..200 {
    before = world.ants.map(ant => ant.at) + world.bodies.map(body => body.at)
    world.dip_spoon(vec2(30.0, if k % 2 == 0 { 5.0 } else { 25.0 }), 6.0)
    world.step(0.1)
    for id, at in world.ants.map(ant => ant.at) + world.bodies.map(body => body.at) {
      if at.x > 12.0 { expect (at.y < wall_y) == (before[id].y < wall_y) }
    }
  }
}

test "no ant sticks at a wall, even in a corridor or against the rim" {
  var world = World.within(awkward_walls(), 5), visited = List.filled(209, Set<Cell>())
  run_for(edit world, 10)
  for _ in 0..200 {
    world.step(0.05, 3.0)
    for id, ant in world.ants { visited[id].add(ant.cell) }
  }

  for cells in visited { expect cells.size >= 6 or cells.has(450) }
}

test "the ants sort both sides of a ring, and don't pile up against it" {
  set_time_limit(120s)
  ring = ring_of(full_table, 20.0)
  var world = World.within(walls_of(full_table, [ring]), 6)
  inside = world.pens.cells(full_table)[1].size
  open = full_table.cell_count() - ring.size
  expect (world.ants.count(ant => pen_under(world, ant.at) == 1) * open - 2083 * inside).abs()
    < open

  run_for(edit world, 20, pace: 6.0)
  expect world.walls.standing == [ring] and ring.all(cell => world.book.cells[cell] is none)
  for cells in world.pens.cells(full_table) {
    fits = cells.filter_map(
      cell => world.feelers.fit(world.book, world.book.kinds[try world.book.cells[cell]], cell)
    )
    expect fits.size > 200 and fits.count(fit => fit >= 300) * 100 >= fits.size * 70
  }

  touching =
    Set.of(ring.flat_map(cell => full_table.beside(cell)).filter(cell => not ring.has(cell)))
  expect world.ants.count(ant => touching.has(ant.cell)) * open <= 3 * 2083 * touching.size
}
