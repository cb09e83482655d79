// Where ants and beads go when a new wall takes their cell.
import ./ants { Ant }
import ./bodies { Body }
import ./lattice { Lattice }
import ./ledger { Cell, Ledger }
import ./pens { Pens }

// The pens as they were before some wall was laid, and as they are now.
pub data Upheaval { shape: Lattice, before: Pens, after: Pens }

fn Upheaval.is_left_of_pen(self, from: Cell, cell: Cell) -> Bool {
  @after.is_open(cell) and @before.are_together(from, cell)
}

// The open cells that are nearest to `from` in the pen that it was in, or else in any pen.
fn Upheaval.refuges(self, from: Cell) -> List<Cell> {
  // There's nearly always one beside it, which saves a search of the table.
  beside = @shape.beside(from).filter(cell => @is_left_of_pen(from, cell))
  if not beside.is_empty() { return beside }

  in_pen = nearest_where(@shape, from, cell => @is_left_of_pen(from, cell))
  if in_pen.is_empty() { nearest_where(@shape, from, cell => @after.is_open(cell)) } else { in_pen }
}

fn nearest_where(shape: Lattice, from: Cell, will_do: fn(Cell) -> Bool) -> List<Cell> {
  var nearest = List<Cell>(), least = 0
  for cell in 0..shape.cell_count() {
    if not will_do(cell) { continue }
    gap = shape.gap(from, cell)
    if nearest.is_empty() or gap < least {
      (nearest, least) = ([cell], gap)
    } else if gap == least {
      nearest.push(cell)
    }
  }

  nearest
}

pub fn Upheaval.move_ants(self, edit colony: [Ant]) {
  for edit ant in colony {
    if @after.is_open(ant.cell) { continue }
    ant.cell = @refuges(ant.cell).min_by(cell => (@shape.center(cell) - ant.at).length())
      else panic("most of the table is open")
    ant.at = @shape.center(ant.cell)
  }
}

// The ants have to have been moved first.
pub fn Upheaval.move_beads(self, edit book: Ledger, edit all: [Body], colony: [Ant]) {
  for bead, edit body in all {
    match book.places[bead] {
      :carried(ant) => (body.at, body.cell) = (colony[ant].at, colony[ant].cell)
      :pinned(cell) => body.cell = cell
      :lying(cell) if @after.is_open(cell) => {
        body.cell = cell
        body.catch_up(cell, @shape, @after)
      }
      :lying(cell) => {
        book.knock_loose(bead)
        refuge = @move_body(edit body, cell, book)
        book.settle(bead, refuge)
      }
      :loose => if body.cell is some(cell) and not @after.is_open(cell) {
        _ = @move_body(edit body, cell, book)
      }
    }
  }
}

// Of cells that are equally near, it takes a free one if it can.
fn Upheaval.move_body(self, edit body: Body, from: Cell, book: Ledger) -> Cell {
  refuge = @refuges(from).min_by(cell => book.cells[cell] is not none)
    else panic("most of the table is open")
  (body.at, body.cell) = (@shape.center(refuge), refuge)
  refuge
}
