// What building a wall, or taking one down, does to the world.
part of world

// Adds these cells to the wall of a drag that began when `older` walls stood, and leaves a gate at
// each pin. Returns false if the wall ran out on the way.
pub fn World.build(edit self, line: [Cell], older: Size) -> Bool {
  require every cell in line { cell < @shape.cell_count() }
  claim @book.jaws == old @book.jaws
  claim every cell, is_walled in @walls.is_walled {
    if old @walls.is_walled[cell] { is_walled } else if is_walled { line.has(cell) }
  }

  claim if result {
    every cell in line { @walls.is_walled[cell] or @book.has_pin_at(cell) }
  } else {
    @walls.covered == @shape.cell_count() / 5 and @walls.has_run_out
  }

  claim every id, ant in @ants {
    @upheaval_since(old self).allows(old @ants[id].cell, ant.cell)
  }

  claim every bead, body in @bodies {
    identical(body, old @bodies[bead])
      or @upheaval_since(old self).moves_fairly(old @book.places[bead], old @bodies[bead], body)
  }

  covered = @walls.covered
  var is_laid = true
  for done, cell in line {
    // Each cell so far is walled or is a gate, and no pin is on a wall.
    invariant is_laid
      and every laid in line[..done] { @walls.is_walled[laid] or @book.has_pin_at(laid) }
    invariant every place in @book.places {
      if place is :pinned(gate) { not @walls.is_walled[gate] }
    }

    if @book.has_pin_at(cell) { continue }
    is_laid = @walls.lay(cell, older)
    if not is_laid { break }
  }

  if @walls.covered == covered { return is_laid }
  before = redraw_pens(edit @pens, edit @feelers, @walls, @book)
  upheaval = Upheaval { shape: @shape, before, after: @pens }
  upheaval.move_ants(edit @ants)
  upheaval.move_beads(edit @book, edit @bodies, @ants)

  // No pin has moved, so the scents are still right.
  proof pins.scents_last_while_pins_do(
    @feelers.steering_scents,
    @feelers.match_scents,
    old @book,
    @book,
    @shape,
    @pens,
  )
  is_laid
}

spec fn World.upheaval_since(self, before: World) -> Upheaval {
  Upheaval { shape: @shape, before: before.pens, after: @pens }
}

pub fn World.take_down(edit self, wall: Size) {
  require wall < @walls.standing.size
  claim identical(@book, old @book)

  // World only claims that a body is in the same pen as its bead, and that says nothing about pens
  // that are drawn afresh. So each body is first put in its bead's very cell. `build` does that as
  // it moves the beads, and `take_down_all` needn't, since it leaves just one pen.
  bodies.note_cells(edit @bodies, @book, @ants)
  @walls.take_down(wall)
  redraw_pens(edit @pens, edit @feelers, @walls, @book)
}

pub fn World.take_down_all(edit self) {
  claim identical(@book, old @book)

  @walls = Walls.new(@shape)
  redraw_pens(edit @pens, edit @feelers, @walls, @book)
}

// This follows every change to the walls, and returns the pens as they were. A scent is only
// smelled in its pin's pen, so the scents change with the pens.
fn redraw_pens(
  edit pens: Pens,
  edit feelers: Feelers,
  walls: Walls,
  book: Ledger,
) -> ignorable Pens {
  before = replace(edit pens, Pens.of(walls.shape, walls.is_walled))
  feelers.pens = pens
  feelers.renew_scents(book)
  before
}
