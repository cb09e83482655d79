// Cells without a wall are open, and open cells that join side to side make a pen.
import ./lattice { Lattice }
import ./ledger { Cell }

// Pens are numbered from zero.
pub type Pen = Size

// `labels` has each cell's pen, or none for a wall. It's empty while there are no walls.
pub type Pens { labels: List<Pen?> = [], pub readonly count: Size = 1 }
  claim @count >= 1 or not @labels.is_empty()
  claim every label in @labels {
    if label is some(pen) { pen < @count }
  }

// The one pen of a table without walls.
pub fn Pens.open() -> Pens { Pens {} }

pub fn Pens.of(shape: Lattice, is_walled: [Bool]) -> Pens {
  require is_walled.size == shape.cell_count()
  claim every cell in 0..is_walled.size { result.is_open(cell) != is_walled[cell] }
  claim never panics
  claim terminates

  if not is_walled.has(true) { return Pens.open() }
  var labels = List<Pen?>.filled(is_walled.size, none), count: Size = 0
  for cell in 0..is_walled.size {
    invariant count <= cell and labels.size == is_walled.size
    invariant every done in 0..cell { is_walled[done] or labels[done] is not none }
    invariant every other, label in labels {
      if label is some(pen) { pen < count and not is_walled[other] }
    }

    if is_walled[cell] or labels[cell] is not none { continue }
    flood(edit labels, cell, count, shape, is_walled)
    count += 1
  }

  Pens { labels, count }
}

fn flood(edit labels: [Pen?], start: Cell, pen: Pen, shape: Lattice, is_walled: [Bool]) {
  require labels.size == is_walled.size == shape.cell_count()
  require start < labels.size and labels[start] is none and not is_walled[start]
  claim labels[start] == pen
  claim every cell, label in labels {
    label == (old labels)[cell]
      or ((old labels)[cell] is none and label == pen and not is_walled[cell])
  }

  labels[start] = pen
  var edge: List<Cell> = [start]
  while edge.pop() is some(cell) {
    decreases labels.count(label => label is none) + edge.size

    spec left = labels.count(label => label is none) + edge.size
    for side in lattice.sides {
      invariant labels.count(label => label is none) + edge.size == left

      next = shape.neighbor(cell, side) else continue
      if is_walled[next] or labels[next] is not none { continue }
      labels[next] = pen
      edge.push(next)
    }
  }
}

pub fn Pens.has_walls(self) -> Bool { not @labels.is_empty() }

// A cell's pen, or none if it's walled.
pub fn Pens.at(self, cell: Cell) -> Pen? {
  if @has_walls() { @labels.get(cell) else none } else { 0 }
}

pub fn Pens.is_open(self, cell: Cell) -> Bool { @at(cell) is not none }

pub fn Pens.are_together(self, a: Cell, b: Cell) -> Bool { not @has_walls() or @at(a) == @at(b) }

// Says that something may go straight from one cell to the other. Among walls that's only to a cell
// beside it, so that nothing can slip past one.
pub fn Pens.can_step(self, shape: Lattice, from: Cell, to: Cell) -> Bool {
  require from < shape.cell_count() and to < shape.cell_count()

  not @has_walls() or (@are_together(from, to) and shape.touches(from, to))
}

// The cells of each pen.
pub fn Pens.cells(self, shape: Lattice) -> List<List<Cell>> {
  claim every cells in result {
    every cell in cells { cell < shape.cell_count() and @is_open(cell) }
  }

  var found = List.filled(@count, List<Cell>())
  for cell in 0..shape.cell_count() {
    if @at(cell) is some(pen) { found[pen].push(cell) }
  }

  found
}
