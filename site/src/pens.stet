// Cells without a wall are open, and open cells that join side to side make a pen.
import ./lattice { Lattice }
import ./ledger { Cell }

// Pens are numbered from zero.
pub type Pen = Size

// `labels` has each cell's pen, or none for a wall. It's empty while there are no walls.
pub type Pens { labels: List<Pen?> = [], pub readonly count: Size = 1 }

// The one pen of a table without walls.
pub fn Pens.open() -> Pens { Pens {} }

pub fn Pens.of(shape: Lattice, is_walled: [Bool]) -> Pens {
  require is_walled.size == shape.cell_count()

  if not is_walled.has(true) { return Pens.open() }
  var labels = List<Pen?>.filled(is_walled.size, none), count: Size = 0
  for cell in 0..is_walled.size {
    if is_walled[cell] or labels[cell] is not none { continue }
    flood(edit labels, cell, count, shape, is_walled)
    count += 1
  }

  Pens { labels, count }
}

fn flood(edit labels: [Pen?], start: Cell, pen: Pen, shape: Lattice, is_walled: [Bool]) {
  labels[start] = pen
  var edge: List<Cell> = [start]
  while edge.pop() is some(cell) {
    for side in lattice.sides {
      next = shape.neighbor(cell, side) else continue
      if is_walled[next] or labels[next] is not none { continue }
      labels[next] = pen
      edge.push(next)
    }
  }
}

pub fn Pens.has_walls(self) -> Bool { not @labels.is_empty() }

// A cell's pen, or none if it's walled.
pub fn Pens.at(self, cell: Cell) -> Pen? {
  if cell < @labels.size { @labels[cell] } else { 0 }
}

pub fn Pens.is_open(self, cell: Cell) -> Bool { @at(cell) is not none }

pub fn Pens.are_together(self, a: Cell, b: Cell) -> Bool { not @has_walls() or @at(a) == @at(b) }

// Says that something may go straight from one cell to the other. Among walls that's only to a cell
// beside it, so that nothing can slip past one.
pub fn Pens.can_step(self, shape: Lattice, from: Cell, to: Cell) -> Bool {
  require from < shape.cell_count() and to < shape.cell_count()

  not @has_walls() or (@are_together(from, to) and shape.touches(from, to))
}

// The cells of each pen.
pub fn Pens.cells(self, shape: Lattice) -> List<List<Cell>> {
  var found = List.filled(@count, List<Cell>())
  for cell in 0..shape.cell_count() {
    if @at(cell) is some(pen) { found[pen].push(cell) }
  }

  found
}
