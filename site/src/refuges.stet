// Where ants and beads go when a new wall takes their cell.
import ./ants { Ant }
import ./bodies { Body }
import ./lattice { Lattice }
import ./ledger { Cell, Ledger, Place }
import ./pens { Pens }

// The pens as they were before some wall was laid, and as they are now.
pub data Upheaval { shape: Lattice, before: read Pens, after: read Pens }

fn Upheaval.is_left_of_pen(self, from: Cell, cell: Cell) -> Bool {
  @after.is_open(cell) and @before.are_together(from, cell)
}

// Says that what was in one cell may now be in the other. It stays put unless its cell is walled,
// and leaves its pen only if none of that is left.
pub spec fn Upheaval.allows(self, from: Cell, to: Cell) -> Bool {
  to < @shape.cell_count()
    and @after.is_open(to)
    and if @after.is_open(from) {
      to == from
    } else {
      @before.at(to) == @before.at(from) or every cell in 0..@shape.cell_count() {
        not @after.is_open(cell) or @before.at(cell) != @before.at(from)
      }
    }
}

pub spec fn Upheaval.leaves_room(self) -> Bool {
  any cell in 0..@shape.cell_count() { @after.is_open(cell) }
}

// The open cells that are nearest to `from` in the pen that it was in, or else in any pen.
fn Upheaval.refuges(self, from: Cell) -> List<Cell> {
  proved require from < @shape.cell_count() and not @after.is_open(from) and @leaves_room()
  claim not result.is_empty() and every cell in result { @allows(from, cell) }

  // There's nearly always one beside it, which saves a search of the table.
  beside = @shape.beside(from).filter(cell => @is_left_of_pen(from, cell))
  if not beside.is_empty() { return beside }

  in_pen = nearest_where(@shape, from, cell => @is_left_of_pen(from, cell))
  if in_pen.is_empty() { nearest_where(@shape, from, cell => @after.is_open(cell)) } else { in_pen }
}

fn nearest_where(shape: Lattice, from: Cell, will_do: pure fn(Cell) -> Bool) -> List<Cell> {
  require from < shape.cell_count()
  claim every cell in result { cell < shape.cell_count() and will_do(cell) }
  claim every cell in 0..shape.cell_count() {
    if will_do(cell) {
      not result.is_empty()
        and every found in result { shape.gap(from, found) <= shape.gap(from, cell) }
    }
  }

  var nearest = List<Cell>(), least = 0
  for cell in 0..shape.cell_count() {
    invariant every found in nearest {
      found < shape.cell_count() and will_do(found) and shape.gap(from, found) == least
    }

    invariant every done in 0..cell {
      if will_do(done) { not nearest.is_empty() and least <= shape.gap(from, done) }
    }

    if not will_do(cell) { continue }
    gap = shape.gap(from, cell)
    if nearest.is_empty() or gap < least {
      (nearest, least) = ([cell], gap)
    } else if gap == least {
      nearest.push(cell)
    }
  }

  nearest
}

pub fn Upheaval.move_ants(self, edit colony: [Ant]) {
  proved require @leaves_room() and every ant in colony { ant.cell < @shape.cell_count() }
  claim every id, ant in colony {
    ant.is_in_the_open(@shape, @after) and @allows((old colony)[id].cell, ant.cell)
  }

  // An ant that's moved has made no choice in its new cell.
  claim every id, ant in colony {
    ant.choice == if ant.cell == (old colony)[id].cell { (old colony)[id].choice } else { none }
  }

  for edit ant in colony {
    if @after.is_open(ant.cell) { continue }
    ant.cell = @refuges(ant.cell).min_by(cell => (@shape.center(cell) - ant.at).length())
      else panic("most of the table is open")
    (ant.at, ant.choice) = (@shape.center(ant.cell), none)
  }
}

// A carried bead goes with its ant, and one that's astray is left to pass over.
pub spec fn Upheaval.moves_fairly(self, place: Place, before: Body, after: Body) -> Bool {
  match place {
    :lying(from) | :pinned(from) => after.course.cell() is some(to) and @allows(from, to)
    :loose => if before.course.cell() is some(from) {
      after.course.cell() is some(to) and @allows(from, to)
    }
    :carried(_) => true
  }
}

// The ants have to have been moved first.
pub fn Upheaval.move_beads(self, edit book: Ledger, edit all: [Body], colony: [Ant]) {
  proved require all.size == book.places.size and colony.size == book.jaws.size
  proved require book.cells.size == @shape.cell_count() and @leaves_room()
  proved require every ant in colony { ant.is_in_the_open(@shape, @after) }
  proved require every place in book.places {
    if place is :pinned(cell) { @after.is_open(cell) }
  }

  proved require every body in all {
    if body.course.cell() is some(cell) { cell < @shape.cell_count() }
  }

  claim book.keeps_beads_and_pins(old book) and book.jaws == old book.jaws
  claim every bead, body in all { body.is_penned(book.places[bead], colony, @shape, @after) }
  claim every bead, body in all {
    @moves_fairly((old book).places[bead], (old all)[bead], body)
  }

  for bead, edit body in all {
    match book.places[bead] {
      :carried(ant) => {
        body.at = colony[ant].at
        body.set_over(colony[ant].cell)
      }
      :pinned(cell) => body.set_over(cell)
      :lying(cell) if @after.is_open(cell) => {
        body.set_over(cell)
        body.catch_up(cell, @shape, @after)
      }
      :lying(cell) => {
        book.knock_loose(bead)
        refuge = @move_body(edit body, cell, book)
        book.settle(bead, refuge)
      }
      :loose => if body.course.cell() is some(cell) and not @after.is_open(cell) {
        _ = @move_body(edit body, cell, book)
      }
    }
  }
}

// Of cells that are equally near, it takes a free one if it can.
fn Upheaval.move_body(self, edit body: Body, from: Cell, book: Ledger) -> Cell {
  proved require from < book.cells.size == @shape.cell_count()
  proved require not @after.is_open(from) and @leaves_room()
  claim body.course.cell() == result and @allows(from, result)

  refuge = @refuges(from).min_by(cell => book.cells[cell] is not none)
    else panic("most of the table is open")
  body.move_aside(refuge, @shape)
  refuge
}
