import shading { Vec2, vec2 }
import ./feelers { Keenness }
import ./pens { column_of }
import ./tidiness
import ./walls { walls_of }
import ./world { World, full_table, run_for }

test "each cell has the scent of the nearest pin, which fades with distance" {
  (red, teal) =
    (Kind { hue: 0, size: :small, shine: :glossy }, Kind { hue: 18, size: :small, shine: :glossy })
  var book = Ledger.new([red, teal], 40, 0)
  for bead in 0..2 {
    book.settle(bead, bead * 10)
    book.set_pinned(bead, true)
  }

  found = scents(book, Lattice { columns: 40, rows: 1 }, Pens.open())[0]
  expect found[0] == Scent { kind: red, strength: 100 }
  expect found[1] == Scent { kind: red, strength: 93 }
  expect found[4] == Scent { kind: red, strength: 75 }
  expect found[6] == Scent { kind: teal, strength: 75 }
  expect found[26] is none
}

const shape = Lattice { columns: 30, rows: 24 }
type Spot = Int where 0 <= it < 720
type Spots = List<Spot> where it.size <= 6

// Each bead has its number for a hue, so a scent says which pin it's from.
test "the scents agree with a ruler, wherever the pins are" (spots: Spots) {
  kinds = List.filled_by(spots.size, hue => Kind { hue, size: :small, shine: :glossy })
  var book = Ledger.new(kinds, shape.cell_count(), 0)
  for bead, cell in spots {
    book.settle(bead, cell)
    book.set_pinned(bead, true)
  }

  layer = scents(book, shape, Pens.open())[0]
  for cell in 0..shape.cell_count() {
    found = layer.get(cell) else none
    distances = spots.map(pin => (shape.center(pin) - shape.center(cell)).length())
    nearest = min(distances.min_by(distance => distance) else 16.0, 16.0)

    // A strength is rounded down to a whole number, which is worth 0.16 of a cell.
    expect -0.01 < 100.0 * (1.0 - nearest / 16.0) - F32(found?.strength else 0) < 1.01
    if found is some(scent) { expect distances[scent.kind.hue] < nearest + 0.17 }
  }

  for cell, close in close_scents(book, shape, Pens.open()) {
    in_range = List<Int>
      .filled_by(spots.size, bead => bead)
      .filter(
        bead => book.places[bead] is :pinned(pin)
          and (shape.center(pin) - shape.center(cell)).length() < 5.44
      )
    expect close.map(scent => Int(scent.kind.hue)) == in_range
  }
}

// ## Swarms

fn spilled_with(take world: World, senses: Senses, keenness: Keenness) -> World {
  world.notice(senses)
  world.set_keenness(keenness)
  run_for(edit world, 10)
  world
}

// Says of each cell whether it's within this distance of a pin.
fn near_pins(world: World, distance: F32) -> List<Bool> {
  pinned = world.pinned().map(bead => world.bodies[bead].at)
  List.filled_by(
    world.shape.cell_count(),
    cell => pinned.any(pin => (world.shape.center(cell) - pin).length() < distance + 0.01),
  )
}

// The number of ants that stay within ten cells of a pin for five minutes, holding one bead.
fn count_stuck(edit world: World) -> Int {
  is_near = near_pins(world, 10.0)
  var held = copy world.book.jaws
  for _ in 0..50 {
    run_for(edit world, 1, pace: 6.0)
    for id, ant in world.ants {
      if world.book.jaws[id] != held[id] or not is_near[ant.cell] { held[id] = none }
    }
  }

  held.count(bead => bead is not none)
}

fn expect_heaps_without_swarms(senses: Senses, keenness: Keenness) {
  var world = spilled_with(World.new(full_table, 1), senses, keenness)
  for k in 0..6 {
    spot = vec2(35.0 + F32(k % 3) * 42.0, 21.0 + F32(k / 3) * 42.0)
    world.toggle_pin(world.bead_near(spot, 3.0) else panic("no bead is near"))
  }

  run_for(edit world, 200, pace: 6.0)
  is_near = near_pins(world, 5.0)
  expect world.ants.count(ant => is_near[ant.cell]) <= 228
  expect tidiness.percent_sorted(world.book, world.feelers) >= 90 and world.pinned().size == 6
  for bead in world.pinned() {
    pin = full_table.cell_at(world.bodies[bead].at)
    around = lattice.offsets_within(2.1).filter_map(offset => full_table.neighbor(pin, offset))
    expect around.count(cell => world.book.cells[cell] is not none) * 4 >= around.size * 3
  }

  expect count_stuck(edit world) <= 10
}

test "toward Rivers, six pins gather heaps by size, and no swarms" {
  set_time_limit(5m)
  expect_heaps_without_swarms(Senses { size: true }, each(10, 6))
}

test "toward Rivers, six pins gather heaps by hue, and no swarms" {
  set_time_limit(5m)
  expect_heaps_without_swarms(Senses { hue: true }, each(10, 6))
}

test "toward Rivers, six pins gather heaps by shine, and no swarms" {
  set_time_limit(5m)
  expect_heaps_without_swarms(Senses { shine: true }, each(10, 6))
}

const middling = Lattice { columns: 70, rows: 50 }
type Anywhere = Int where 0 <= it < 3500
type Others = List<Anywhere> where it.size <= 3

test "whatever the settings, and wherever the pins are, the ants go on spreading over the table" (
  senses: Senses,
  keenness: Keenness,
  first: Anywhere,
  others: Others,
  has_wall: Bool,
) {
  set_time_limit(5m)
  built = walls_of(middling, if has_wall { [column_of(middling, 30)] } else { [] })
  var world = spilled_with(World.within(built, first), senses, keenness)
  for cell in [first] + others {
    bead = world.book.places.find_where(place => place is :lying(_)) else panic("some bead lies")
    world.move_pin(bead, middling.center(cell))
  }

  run_for(edit world, 30, pace: 6.0)

  // A few ants may be anywhere by chance, so they're counted ten times.
  is_near = near_pins(world, 5.0)
  var seen = 0
  for _ in 0..10 {
    run_for(edit world, 1, pace: 6.0)
    seen += world.ants.count(ant => is_near[ant.cell])
  }

  even_share = 10 * world.ants.size * is_near.count(near => near) / middling.cell_count()
  expect seen <= 3 * even_share
}
