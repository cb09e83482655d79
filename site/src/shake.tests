import shading { Vec2, vec2 }
import ./fixtures {
  awkward_walls, census, column_of, count_by_pen, full_table, row_of, run_for, settled_world,
  small_table, walls_of, world_with_overfull_pen,
}
import ./tidiness
import ./walls { Walls }
import ./world { World }

fn percent_sorted(world: World) -> Int { tidiness.percent_sorted(world.book, world.feelers) }

fn count_lying(world: World) -> Int { world.book.places.count(place => place is :lying(_)) }

// The ants have sorted it by hue for two minutes of their time.
fn sorted_table() -> World {
  var world = World.new(full_table, 1)
  run_for(edit world, 20, pace: 6.0)
  expect percent_sorted(world) >= 80
  world
}

// Cuts the table into blocks, four across and three down.
fn expect_evenly_spread(world: World) {
  var cells = [0; 12], held = [0; 12]
  for cell, bead in world.book.cells {
    share = world.shape.center(cell) / world.shape.size()
    block = (share.y * 3.0).to_int_clamped(0, 2) * 4 + (share.x * 4.0).to_int_clamped(0, 3)
    cells[block] += 1
    if bead is not none { held[block] += 1 }
  }

  for block, count in cells { expect count * 40 <= held[block] * 100 <= count * 56 }
}

// About half of the beads that lay on one side should now lie on the other.
fn expect_half_crossed(before: World, after: World, is_on_side: fn(Vec2) -> Bool) {
  var lay = 0, crossed = 0
  for bead, place in before.book.places {
    if place is not :lying(_) or not is_on_side(before.bodies[bead].at) { continue }
    lay += 1
    if after.book.places[bead] is :lying(_) and not is_on_side(after.bodies[bead].at) {
      crossed += 1
    }
  }

  expect lay > 1000 and lay * 45 <= crossed * 100 <= lay * 55
}

test "a shake makes an even jumble of a sorted table, and the ants sort it again" {
  set_time_limit(120s)
  before = sorted_table()
  var world = copy before
  world.shake()
  run_for(edit world, 5, pace: 0.0)
  expect percent_sorted(world) <= 2
  expect world.book.jaws.all(held => held is none)
  expect world.ants.map(ant => ant.at) == before.ants.map(ant => ant.at)
  expect count_lying(world) >= 7070 and world.bodies.size == 7142
  expect census(world.book) == census(before.book)

  expect_evenly_spread(world)
  middle = full_table.size() / 2.0
  expect_half_crossed(before, world, at => at.x < middle.x)
  expect_half_crossed(before, world, at => at.y < middle.y)

  run_for(edit world, 20, pace: 6.0)
  expect percent_sorted(world) >= 75
}

test "pins stay where they are through two shakes, even in a corner" {
  set_time_limit(120s)
  var world = sorted_table()
  for bead in world.book.cells.filter_map(held => held)[1000..1003] { world.toggle_pin(bead) }
  world.move_pin(world.pinned()[0], Vec2.zero())
  run_for(edit world, 2)
  pins = world.pinned().map(bead => (bead, world.book.places[bead]))
  expect pins.size == 3 and world.book.has_pin_at(0)

  for frame in 0..110 {
    if frame is 0 | 10 { world.shake() }
    world.step(0.05)
    expect world.pinned().map(bead => (bead, world.book.places[bead])) == pins
    for (bead, place) in pins {
      :pinned(cell) = place else panic("it's pinned")
      expect (world.bodies[bead].at - full_table.center(cell)).length() < 0.001
    }
  }
}

test "the jar pours on through a shake, and all its beads reach the table" {
  set_time_limit(120s)
  var world = World.new(full_table, 2)
  spilled = census(world.book)
  run_for(edit world, 3, pace: 0.0)
  expect 3500 < world.jar.poured < 3650

  var unshaken = copy world
  world.shake()
  expect world.count_tossed() == world.jar.poured
  for _ in 0..61 {
    world.step(0.05, 0.0)
    unshaken.step(0.05, 0.0)
    expect world.jar == unshaken.jar
  }

  expect world.jar.poured == 7142
  run_for(edit world, 20, pace: 0.0)
  expect count_lying(world) == 7142 and census(world.book) == spilled
}

test "lying, rolling and carried beads are all seen to fly, and land at any pace" {
  var world = World.new(small_table, 3)
  run_for(edit world, 15)
  world.dip_spoon(vec2(20.0, 15.0), 5.0)
  world.let_go()
  world.step(0.05)
  expect world.book.places.any(place => place is :loose)
  expect world.book.places.any(place => place is :carried(_))

  (pace, seconds) = (each(F32(0.0), 1.0, 6.0), each(F32(0.016), 0.1))
  world.shake()
  for _ in 0..(0.8 / seconds).to_int_clamped(0, 100) {
    before = world.bodies.map(body => body.at)
    world.step(seconds, pace)
    expect world.book.places.all(place => place is :loose)
    for bead, body in world.bodies {
      expect body.flight is not none and (body.at - before[bead]).length() < 60.0 * seconds
    }
  }

  run_for(edit world, 4, pace)
  expect world.book.places.count(place => place is :loose) <= 7
}

test "over many shakes, every cell gets its share of beads, corners and all" {
  var world = settled_world(4), times_held = List.filled(small_table.cell_count(), 0)
  for _ in 0..100 {
    world.shake()
    for _ in 0..17 { world.step(0.1, 0.0) }
    expect count_lying(world) == 718
    for cell, held in world.book.cells {
      if held is not none { times_held[cell] += 1 }
    }
  }

  expect times_held.all(times => 25 < times < 71)
}

test "a second shake gives a new jumble, even before the first has settled" {
  var once = settled_world(5)
  once.shake()
  for _ in 0..each(0, 10) { once.step(0.05, 0.0) }
  var twice = copy once
  twice.shake()
  run_for(edit once, 5, pace: 0.0)
  run_for(edit twice, 5, pace: 0.0)
  expect count_lying(twice) == 718
  expect List
      .filled_by(718, bead => once.book.places[bead] == twice.book.places[bead])
      .count(is_same => is_same)
    < 5
}

test "the spoon passes under the beads that are in the air" {
  var calm = settled_world(8)
  calm.shake()
  var stirred = copy calm
  stirred.dip_spoon(vec2(20.0, 15.0), 6.0)
  for _ in 0..16 {
    calm.step(0.05, 0.0)
    stirred.step(0.05, 0.0)
  }

  expect stirred.bodies.map(body => body.at) == calm.bodies.map(body => body.at)
}

// ## Walls

test "among walls, each pen keeps its beads and is jumbled by itself" {
  var world = World.within(awkward_walls(), each(1, 2, 3))
  run_for(edit world, 20, pace: 0.0)
  before = copy world
  world.shake()
  for _ in 0..32 {
    world.step(0.05, 0.0)
    expect count_by_pen(world) == count_by_pen(before)
  }

  expect count_lying(world) == 718
  expect List
      .filled_by(718, bead => world.book.places[bead] == before.book.places[bead])
      .count(is_same => is_same)
    < 20
}

test "beads fly through a gate to land all over the table, and never over its wall" {
  set_time_limit(120s)
  gate = 48 * 155 + 20
  wall = row_of(full_table, 48).filter(cell => cell != gate)
  var world = World.within(walls_of(full_table, [wall]), 4)
  run_for(edit world, 20, pace: 0.0)
  (before, opening) = (copy world, full_table.center(gate))
  world.shake()

  // The steps are so short that no bead goes as far as two cells in one.
  for _ in 0..400 {
    seen = world.bodies.map(body => body.at)
    world.step(0.004, 0.0)
    for bead, body in world.bodies {
      if (body.at.y < opening.y) != (seen[bead].y < opening.y) {
        expect (body.at - opening).length() < 2.5
      }
    }
  }

  expect count_lying(world) == 7142
  expect_evenly_spread(world)
  expect_half_crossed(before, world, at => at.y < opening.y)
}

// The walls cover nearly a fifth of the table, and leave one corridor that winds to and fro.
fn maze() -> Walls {
  walls_of(full_table, List.filled_by(19, k => row_of(full_table, k * 5 + 2)[k % 2..154 + k % 2]))
}

test "even in a maze, the beads land evenly and in time" {
  set_time_limit(120s)
  var world = World.within(maze(), 5)
  run_for(edit world, 20, pace: 0.0)
  before = copy world
  world.shake()
  run_for(edit world, 2, pace: 0.0)
  expect world.pens.count == 1 and count_lying(world) == 7142
  expect_half_crossed(before, world, at => at.y < full_table.size().y / 2.0)
}

test "a pen with more beads than cells is filled again, and keeps the rest" {
  var world = world_with_overfull_pen()
  (counts, room) = (count_by_pen(world), world.pens.cells(small_table)[1].size)
  world.shake()
  expect world.count_tossed() == 718

  run_for(edit world, 5, pace: 0.0)
  expect count_by_pen(world) == counts and counts[1].1 > room
  expect count_lying(world) == 718 - (counts[1].1 - room)
}

test "beads in the air bounce off a new wall" {
  var world = settled_world(6)
  world.shake()
  for _ in 0..each(0, 5, 15) { world.step(0.05, 0.0) }
  expect world.build(column_of(small_table, 20), 0)
  counts = count_by_pen(world)
  for _ in 0..100 {
    world.step(0.05, 0.0)
    expect count_by_pen(world) == counts
  }

  expect count_lying(world) >= 711
}

test "beads that haven't rested since a spill without walls are tossed into any pen" {
  var world = World.new(small_table, 7)
  expect world.build(column_of(small_table, 34), 0)
  for _ in 0..15 { world.step(0.05, 0.0) }
  fresh = List<Size>
    .filled_by(world.jar.poured, bead => bead)
    .filter(bead => world.bodies[bead].course == :astray)
  expect fresh.size > 70 and fresh.all(bead => world.bodies[bead].at.x < 30.0)

  world.shake()
  run_for(edit world, 20, pace: 0.0)
  beyond = fresh.count(bead => world.bodies[bead].at.x > 35.0)
  expect count_lying(world) == 718 and fresh.size / 10 < beyond < fresh.size / 3
}

type Spot = Int where 0 <= it < 100
type Event = build(List<Spot>) | take_down | pin(Spot) | shake | wait

test "whatever is built and pinned, even in mid-air, a shake ends with every pen's beads at rest" (
  events: List<Event>,
) {
  shape = Lattice { columns: 10, rows: 10 }
  var world = World.new(shape, 9)
  spilled = census(world.book)
  run_for(edit world, each(2, 10), pace: 0.0)
  for event in events {
    match event {
      :build(spots) => _ = world.build(spots.map(spot => Cell(spot)), world.walls.standing.size)
      :take_down => if not world.walls.standing.is_empty() { world.take_down(0) }
      :pin(spot) => if world.book.cells[spot] is some(bead) { world.toggle_pin(bead) }
      :shake => world.shake()
      :wait => for _ in 0..4 { world.step(0.1) }
    }
  }

  run_for(edit world, 15, pace: 0.0)
  (counts, pins) = (count_by_pen(world), world.pinned())
  world.shake()
  run_for(edit world, 2, pace: 0.0)
  expect count_by_pen(world) == counts and world.pinned() == pins and census(world.book) == spilled
  for pen, cells in world.pens.cells(shape) {
    expect cells.count(cell => world.book.cells[cell] is not none) == min(counts[pen].1, cells.size)
  }
}
