// A shake of the table, which tosses the beads and chooses where each will come down.
import random { Rng }
import shading { Vec2, mix }
import ./bodies { Body, spot_in }
import ./flights { Flight }
import ./lattice { Lattice }
import ./ledger { Cell, Ledger }
import ./pens { Pens }
import ./routes { Routes }

// The beads don't all land at once.
const shortest_flight: F32 = 0.9
const longest_flight: F32 = 1.5

// Each bead is aimed at a cell of its own, so that none has to roll about in search of one.
pub fn toss_all(edit book: Ledger, edit poured: [Body], shape: Lattice, pens: Pens, edit rng: Rng) {
  require poured.size <= book.places.size and book.cells.size == shape.cell_count()
  proved require every bead, body in poured { body.cell is not none or book.places[bead] is :loose }
  claim book.keeps_beads_and_pins(old book)
  claim every place in book.places { place is :loose | :pinned(_) }
  claim every bead, body in poured {
    body.cell == (old poured)[bead].cell
      or (body.is_bound
        and body.keeps_pen((old poured)[bead], pens)
        and body.is_penned(:loose, [], shape, pens))
  }

  claim every bead, body in poured {
    if book.places[bead] is :pinned(_) {
      identical(body, (old poured)[bead])
    } else {
      body.is_taking_off()
    }
  }

  for bead in 0..book.places.size { book.knock_loose(bead) }

  by_pen = pens.cells(shape)
  routes = Routes.new(shape, pens, by_pen.filter_map(cells => rng.choice(cells)))
  var free = by_pen.map(cells => cells.filter(cell => not book.has_pin_at(cell)))
  for bead, edit body in poured {
    invariant every done in 0..bead {
      book.places[done] is :pinned(_) or poured[done].cell is none or poured[done].is_taking_off()
    }

    invariant every pen, cells in free {
      every cell in cells { cell < shape.cell_count() and pens.at(cell) == pen }
    }

    if book.places[bead] is :pinned(_) { continue }
    from = body.cell else continue
    pen = pens.at(from) else panic("no bead is over a wall")

    // A pen may have more beads than cells.
    goal = draw(edit free[pen], edit rng) else rng.choice(by_pen[pen]) else panic("no pen is empty")
    if body.is_bound {
      body.cell = goal
      toss(edit body, [spot_in(goal, shape)], shape, edit rng)
    } else {
      toss(edit body, routes.between(from, goal), shape, edit rng)
    }
  }

  // A bead from a spill without walls has no pen until it rests, so it may have any cell that's
  // left.
  var left = free.flat_map(cells => cells)
  for edit body in poured {
    if body.cell is not none { continue }
    goal = draw(edit left, edit rng) else panic("there are more open cells than beads")
    toss(edit body, [spot_in(goal, shape)], shape, edit rng)
  }
}

// Takes out one of these cells at random.
fn draw(edit cells: List<Cell>, edit rng: Rng) -> Cell? {
  claim if result is some(cell) { (old cells).has(cell) }
  claim every cell in cells { (old cells).has(cell) }

  if cells.is_empty() { none } else { cells.swap_remove(rng.below(cells.size)) }
}

fn toss(edit body: Body, route: [Vec2], shape: Lattice, edit rng: Rng) {
  claim body.is_taking_off() and body.cell == old body.cell and body.is_bound == old body.is_bound

  // It may still be seen on its way to its cell, or be too near the rim to fly straight.
  under = shape.cell_at(body.at)
  body.at = spot_in(if body.is_bound { under } else { body.cell else under }, shape)
  seconds = mix(shortest_flight, longest_flight, F32(rng.float()))
  body.flight = Flight.new(body.at, route, seconds)
}
