// A shake of the table, which tosses the beads and chooses where each will come down.
import random { Rng }
import shading { Vec2, mix }
import ./bodies { Body, spot_in }
import ./flights { Flight }
import ./lattice { Lattice }
import ./ledger { Cell, Ledger }
import ./pens { Pens }
import ./routes { Routes }

// The beads don't all land at once.
const shortest_flight: F32 = 0.9
const longest_flight: F32 = 1.5

// Each bead is aimed at a cell of its own, so that none has to roll about in search of one.
pub fn toss_all(edit book: Ledger, edit poured: [Body], shape: Lattice, pens: Pens, edit rng: Rng) {
  require poured.size <= book.places.size and book.cells.size == shape.cell_count()
  proved require every bead, body in poured {
    body.course != :astray or book.places[bead] is :loose
  }

  claim book.keeps_beads_and_pins(old book)
  claim every place in book.places { place is :loose | :pinned(_) }
  claim every bead, body in poured { keeps_course((old poured)[bead], body, shape, pens) }
  claim every bead, body in poured {
    if book.places[bead] is :pinned(_) {
      identical(body, (old poured)[bead])
    } else {
      body.is_taking_off()
    }
  }

  for bead in 0..book.places.size { book.knock_loose(bead) }

  // The beads that have a pen go first, so that those that are astray can't take their cells.
  by_pen = pens.cells(shape)
  routes = Routes.new(shape, pens, by_pen.filter_map(cells => rng.choice(cells)))
  left = toss_in_pens(edit poured, book, by_pen, routes, shape, pens, edit rng)
  toss_strays(edit poured, left, routes, shape, edit rng)
}

// Says that a bead's course is as it was, unless it's now bound for another cell of the same pen.
spec fn keeps_course(before: Body, after: Body, shape: Lattice, pens: Pens) -> Bool {
  after.course == before.course
    or (before.course is :bound_for(_)
      and after.course is :bound_for(_)
      and after.keeps_pen(before, pens)
      and after.is_penned(:loose, [], shape, pens))
}

// Tosses each unpinned bead that has a pen to a cell of that pen. Returns the cells that are left.
fn toss_in_pens(
  edit poured: [Body],
  book: Ledger,
  by_pen: [List<Cell>],
  routes: Routes,
  shape: Lattice,
  pens: Pens,
  edit rng: Rng,
) -> List<Cell> {
  require poured.size <= book.places.size
  proved require every pen, cells in by_pen {
    every cell in cells { cell < shape.cell_count() and pens.at(cell) == pen }
  }

  claim every bead, body in poured { keeps_course((old poured)[bead], body, shape, pens) }
  claim every bead, body in poured {
    if book.places[bead] is :pinned(_) or body.course == :astray {
      identical(body, (old poured)[bead])
    } else {
      body.is_taking_off()
    }
  }

  var free = by_pen.map(cells => cells.filter(cell => not book.has_pin_at(cell)))
  for bead, edit body in poured {
    invariant every pen, cells in free {
      every cell in cells { cell < shape.cell_count() and pens.at(cell) == pen }
    }

    if book.places[bead] is :pinned(_) { continue }
    from = body.course.cell() else continue
    pen = pens.at(from) else panic("no bead is over a wall")

    // A pen may have more beads than cells.
    goal = draw(edit free[pen], edit rng) else rng.choice(by_pen[pen]) else panic("no pen is empty")
    toss(edit body, goal, routes, shape, edit rng)
  }

  free.flat_map(cells => cells)
}

// Tosses each bead that's astray to one of these cells, in any pen.
fn toss_strays(
  edit poured: [Body],
  take free: List<Cell>,
  routes: Routes,
  shape: Lattice,
  edit rng: Rng,
) {
  claim every bead, body in poured {
    if (old poured)[bead].course == :astray {
      body.course == :astray and body.is_taking_off()
    } else {
      identical(body, (old poured)[bead])
    }
  }

  for edit body in poured {
    if body.course != :astray { continue }
    goal = draw(edit free, edit rng) else panic("there are more open cells than beads")
    toss(edit body, goal, routes, shape, edit rng)
  }
}

// Takes out one of these cells at random.
fn draw(edit cells: List<Cell>, edit rng: Rng) -> Cell? {
  claim if result is some(cell) { (old cells).has(cell) }
  claim every cell in cells { (old cells).has(cell) }

  if cells.is_empty() { none } else { cells.swap_remove(rng.below(cells.size)) }
}

// A bead that walls hold in flies round them, and any other flies straight.
fn toss(edit body: Body, goal: Cell, routes: Routes, shape: Lattice, edit rng: Rng) {
  claim body.is_taking_off()
  claim body.course
    == if old body.course is :bound_for(_) { :bound_for(goal) } else { old body.course }

  seconds = mix(shortest_flight, longest_flight, F32(rng.float()))
  under = shape.cell_at(body.at)
  match body.course {
    :astray => take_off(edit body, under, [spot_in(goal, shape)], shape, seconds)
    :bound_for(_) => {
      body.course = :bound_for(goal)
      take_off(edit body, under, [spot_in(goal, shape)], shape, seconds)
    }
    :over(cell) => take_off(edit body, cell, routes.between(cell, goal), shape, seconds)
  }
}

fn take_off(edit body: Body, from: Cell, route: [Vec2], shape: Lattice, seconds: F32) {
  // It may still be seen on its way to its cell, or be too near the rim to fly straight.
  body.at = spot_in(from, shape)
  body.flight = Flight.new(body.at, route, seconds)
}
