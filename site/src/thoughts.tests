import ./world { run_for, small_table }

// An ant that's sure to put its bead down soon has, so it takes a few looks to catch one.
test "each ant's thought is about the bead in its jaws, or else the one underfoot" {
  var world = World.new(small_table, 10), eager_to_drop = 0, content_to_leave = 0, crowded = 0
  run_for(edit world, 15, pace: 4.0)
  for _ in 0..20 {
    for id, ant in world.ants {
      (held, underfoot) = (world.book.jaws[id], world.book.cells[ant.cell])
      match thought_of(world, id) {
        :searching => expect held is none and underfoot is none
        :inspecting(verdict) => {
          expect held is none and underfoot.map(bead => world.book.kinds[bead]) == verdict.kind
          if verdict.fit >= 55 and verdict.chance == 0 { content_to_leave += 1 }
        }
        :carrying(verdict) => {
          expect held.map(bead => world.book.kinds[bead]) == verdict.kind
          expect (verdict.chance is none) == (underfoot is not none)
          if verdict.fit >= 45 and verdict.chance == 100 { eager_to_drop += 1 }
          if verdict.fit >= 45 and verdict.chance is none { crowded += 1 }
        }
      }
    }

    run_for(edit world, 1)
  }

  expect eager_to_drop > 0 and content_to_leave > 0 and crowded > 0
}

// The bead, the match and the urge on a card.
data Told { kind: Kind, fit: Int, percent: Int }

fn told_of(world: World, ant: AntId) -> Told? {
  (:inspecting(verdict) | :carrying(verdict)) = thought_of(world, ant) else return none
  Told { kind: verdict.kind, fit: verdict.fit, percent: try verdict.chance }
}

test "an ant whose urge reads 100% has put its bead down there" {
  var world = World.new(small_table, 10), certain = 0
  run_for(edit world, 15, pace: 4.0)
  for _ in 0..400 {
    world.step(0.05)
    for id in 0..world.ants.size {
      if told_of(world, id)?.percent != 100 { continue }
      expect world.book.jaws[id] is none
      certain += 1
    }
  }

  expect certain > 100
}
