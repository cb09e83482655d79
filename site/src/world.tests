import shading { vec2 }
import ./ledger { census }
import ./tidiness

pub const small_table = Lattice { columns: 44, rows: 34 }

pub fn run_for(edit world: World, seconds: Int, pace: F32 = 1.0) {
  for _ in 0..seconds * 20 { world.step(0.05, pace) }
}

test "a spill empties the jar, and every bead comes to rest in a cell of its own" {
  var world = World.new(small_table, 1)
  run_for(edit world, 1, pace: 0.0)
  expect 100 < world.jar.poured < 200

  run_for(edit world, 19, pace: 0.0)
  expect world.book.cells.count(held => held is not none) == 718
  for bead, place in world.book.places {
    expect place == :lying(small_table.cell_at(world.bodies[bead].at))
  }
}

test "a spill reaches every quarter of the table, whichever way round that is" {
  shape = each(small_table, Lattice { columns: 26, rows: 58 })
  var world = World.new(shape, 2)
  run_for(edit world, 10, pace: 0.0)
  middle = shape.size() / 2.0
  (is_left, is_top) = (each(true, false), each(true, false))
  expect world.bodies.count(
    body => (body.at.x < middle.x) == is_left and (body.at.y < middle.y) == is_top
  ) > 100
}

fn sorted_by(world: World, senses: Senses) -> Int {
  tidiness.percent_sorted(world.book, Feelers { shape: world.shape, senses })
}

const each_sense = [Senses { hue: true }, Senses { size: true }, Senses { shine: true }]

test "the ants sort by the trait that they notice, and by no other" {
  noticed = each_sense[each(0..3)]
  var world = World.new(small_table, 3)
  world.notice(noticed)
  run_for(edit world, 30, pace: 4.0)
  for senses in each_sense {
    expect if senses == noticed {
      sorted_by(world, senses) > 70
    } else {
      sorted_by(world, senses) < 25
    }
  }
}

test "the ants stay on the table, and a carried bead goes with its ant" {
  var world = World.new(small_table, 4)
  run_for(edit world, 15)
  expect world.ants.all(ant => small_table.has(ant.at))
  expect world.book.jaws.count(held => held is not none) > 20
  for id, held in world.book.jaws {
    if held is some(bead) { expect world.bodies[bead].at == world.ants[id].at }
  }
}

test "ants don't pile up in the corners" {
  var world = World.new(small_table, 5)
  run_for(edit world, 15, pace: 4.0)
  middle = small_table.size() / 2.0
  cornered = world.ants.count(ant => (middle - (ant.at - middle).abs()).length() < 2.0)
  expect cornered < world.ants.size / 20
}

test "a quick stroke of the spoon scatters all that's in its path, and nothing else" {
  var world = World.new(small_table, 6)
  run_for(edit world, 15, pace: 0.0)
  before = copy world
  world.dip_spoon(vec2(5.0, 15.0), 3.0)
  world.dip_spoon(vec2(40.0, 15.0), 3.0)
  world.step(0.02, 0.0)
  for bead, body in before.bodies {
    off_path = (body.at.y - 15.0).abs()
    if off_path < 2.9 and 5.0 < body.at.x < 40.0 { expect world.book.places[bead] is :loose }
    if off_path > 3.1 { expect world.book.places[bead] == before.book.places[bead] }
  }

  world.let_go()
  run_for(edit world, 15, pace: 0.0)
  expect world.book.places.all(place => place is :lying(_))
}

test "stirring undoes the sorting, and loses no bead" {
  var world = World.new(small_table, 7)
  spilled = census(world.book)
  run_for(edit world, 20, pace: 4.0)
  expect sorted_by(world, world.feelers.senses) > 60

  // The spoon spirals inward from the rim, so that it misses no heap.
  for k in 0..80 {
    outward = shading.direction(F32(k) * 0.3) * (1.0 - F32(k) / 80.0)
    world.dip_spoon(small_table.size() * (outward + 1.0) / 2.0, 6.0)
    world.step(0.05)
  }

  world.let_go()
  run_for(edit world, 4, pace: 0.0)
  expect sorted_by(world, world.feelers.senses) < 30
  expect census(world.book) == spilled
}
