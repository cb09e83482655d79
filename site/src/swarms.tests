// Long runs, in which the ants have to go on spreading over a table that has pins.
import shading { vec2 }
import ./beads { Senses }
import ./feelers { Keenness }
import ./fixtures { column_of, full_table, run_for, walls_of }
import ./lattice { Lattice }
import ./tidiness
import ./world { World }

fn spilled_with(take world: World, senses: Senses, keenness: Keenness) -> World {
  world.notice(senses)
  world.set_keenness(keenness)
  run_for(edit world, 10)
  world
}

// Says of each cell whether it's within this distance of a pin.
fn near_pins(world: World, distance: F32) -> List<Bool> {
  pinned = world.pinned().map(bead => world.bodies[bead].at)
  List.filled_by(
    world.shape.cell_count(),
    cell => pinned.any(pin => (world.shape.center(cell) - pin).length() < distance + 0.01),
  )
}

// The number of ants that stay within ten cells of a pin for five minutes, holding one bead.
fn count_stuck(edit world: World) -> Int {
  is_near = near_pins(world, 10.0)
  var held = copy world.book.jaws
  for _ in 0..50 {
    run_for(edit world, 1, pace: 6.0)
    for id, ant in world.ants {
      if world.book.jaws[id] != held[id] or not is_near[ant.cell] { held[id] = none }
    }
  }

  held.count(bead => bead is not none)
}

fn expect_heaps_without_swarms(senses: Senses, keenness: Keenness) {
  var world = spilled_with(World.new(full_table, 1), senses, keenness)
  for k in 0..6 {
    spot = vec2(35.0 + F32(k % 3) * 42.0, 21.0 + F32(k / 3) * 42.0)
    world.toggle_pin(world.bead_near(spot, 3.0) else panic("no bead is near"))
  }

  run_for(edit world, 200, pace: 6.0)
  is_near = near_pins(world, 5.0)
  expect world.ants.count(ant => is_near[ant.cell]) <= 228
  expect tidiness.percent_sorted(world.book, world.feelers) >= 90 and world.pinned().size == 6
  for bead in world.pinned() {
    pin = full_table.cell_at(world.bodies[bead].at)
    around = lattice.offsets_within(2.1).filter_map(offset => full_table.neighbor(pin, offset))
    expect around.count(cell => world.book.cells[cell] is not none) * 4 >= around.size * 3
  }

  expect count_stuck(edit world) <= 10
}

test "toward Rivers, six pins gather heaps by size, and no swarms" {
  set_time_limit(5m)
  expect_heaps_without_swarms(Senses { size: true }, each(10, 6))
}

test "toward Rivers, six pins gather heaps by hue, and no swarms" {
  set_time_limit(5m)
  expect_heaps_without_swarms(Senses { hue: true }, each(10, 6))
}

test "toward Rivers, six pins gather heaps by shine, and no swarms" {
  set_time_limit(5m)
  expect_heaps_without_swarms(Senses { shine: true }, each(10, 6))
}

const middling = Lattice { columns: 70, rows: 50 }
type Anywhere = Int where 0 <= it < 3500
type Others = List<Anywhere> where it.size <= 3

test "whatever the settings, and wherever the pins are, the ants go on spreading over the table" (
  senses: Senses,
  keenness: Keenness,
  first: Anywhere,
  others: Others,
  has_wall: Bool,
) {
  set_time_limit(5m)
  built = walls_of(middling, if has_wall { [column_of(middling, 30)] } else { [] })
  var world = spilled_with(World.within(built, first), senses, keenness)
  for cell in [first] + others {
    bead = world.book.places.find_where(place => place is :lying(_)) else panic("some bead lies")
    world.move_pin(bead, middling.center(cell))
  }

  run_for(edit world, 30, pace: 6.0)

  // A few ants may be anywhere by chance, so they're counted ten times.
  is_near = near_pins(world, 5.0)
  var seen = 0
  for _ in 0..10 {
    run_for(edit world, 1, pace: 6.0)
    seen += world.ants.count(ant => is_near[ant.cell])
  }

  even_share = 10 * world.ants.size * is_near.count(near => near) / middling.cell_count()
  expect seen <= 3 * even_share
}
