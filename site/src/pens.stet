// Cells without a wall are open, and open cells that join side to side make a pen.
import ./lattice { Lattice }
import ./ledger { Cell }

// Pens are numbered from zero.
pub type Pen = Size

// `labels` has each cell's pen, or none for a wall. It's empty while there are no walls.
pub type Pens { labels: List<Pen?> = [], pub readonly count: Size = 1 }
  claim @count >= 1 or not @labels.is_empty()
  claim every label in @labels {
    if label is some(pen) { pen < @count }
  }

// The one pen of a table without walls.
pub fn Pens.open() -> Pens { Pens {} }

// Says that only a wall or the rim lies between the cells that are `inside` and the rest.
pub spec fn is_walled_off(inside: [Bool], shape: Lattice, is_walled: [Bool]) -> Bool {
  inside.size == is_walled.size and every cell in 0..inside.size {
    every side in lattice.sides {
      if shape.neighbor(cell, side) is some(next) and not is_walled[cell] and not is_walled[next] {
        inside[cell] == inside[next]
      }
    }
  }
}

// Says that each open cell beside this one has the same label.
spec fn is_spread_from(cell: Cell, labels: [Pen?], shape: Lattice, is_walled: [Bool]) -> Bool {
  every side in lattice.sides {
    if shape.neighbor(cell, side) is some(next) { is_walled[next] or labels[next] == labels[cell] }
  }
}

pub fn Pens.of(shape: Lattice, is_walled: [Bool]) -> Pens {
  require is_walled.size == shape.cell_count()
  claim every cell in 0..is_walled.size { result.is_open(cell) != is_walled[cell] }

  // Open cells that join are in one pen, and no pen has cells on both sides of a closed wall.
  claim every cell in 0..is_walled.size {
    every side in lattice.sides {
      if shape.neighbor(cell, side) is some(next) and not is_walled[cell] and not is_walled[next] {
        result.at(cell) == result.at(next)
      }
    }
  }

  claim every inside: List<Bool> {
    if is_walled.has(true) and is_walled_off(inside, shape, is_walled) {
      every a in 0..is_walled.size {
        every b in 0..is_walled.size {
          if result.is_open(a) and result.at(a) == result.at(b) { inside[a] == inside[b] }
        }
      }
    }
  }

  claim never panics
  claim terminates

  if not is_walled.has(true) { return Pens.open() }
  var labels = List<Pen?>.filled(is_walled.size, none), count: Size = 0
  for cell in 0..is_walled.size {
    // Each label so far fills one whole pen and no more, and every open cell so far has one.
    invariant count <= cell and labels.size == is_walled.size
    invariant every other, label in labels {
      label is none or is_spread_from(other, labels, shape, is_walled)
    }

    invariant every inside: List<Bool> {
      if is_walled_off(inside, shape, is_walled) {
        every a, label in labels {
          every b, other in labels {
            if label is not none and label == other { inside[a] == inside[b] }
          }
        }
      }
    }

    invariant every done in 0..cell { is_walled[done] or labels[done] is not none }
    invariant every other, label in labels {
      if label is some(pen) { pen < count and not is_walled[other] }
    }

    if is_walled[cell] or labels[cell] is not none { continue }
    flood(edit labels, cell, count, shape, is_walled)
    count += 1
  }

  Pens { labels, count }
}

// Gives a new pen's label to all that can be reached from `start`. `edge` is the cells that have
// it, and whose neighbors are still to be looked at.
fn flood(edit labels: [Pen?], start: Cell, pen: Pen, shape: Lattice, is_walled: [Bool]) {
  require labels.size == is_walled.size == shape.cell_count()
  require start < labels.size and labels[start] is none and not is_walled[start]
  proved require every cell, label in labels {
    label != pen
      and (label is none
        or (not is_walled[cell] and is_spread_from(cell, labels, shape, is_walled)))
  }

  claim every cell, label in labels {
    label is none or is_spread_from(cell, labels, shape, is_walled)
  }

  claim every inside: List<Bool> {
    if is_walled_off(inside, shape, is_walled) {
      every cell, label in labels {
        if label == pen { inside[cell] == inside[start] }
      }
    }
  }

  claim labels[start] == pen
  claim every cell, label in labels {
    label == (old labels)[cell]
      or ((old labels)[cell] is none and label == pen and not is_walled[cell])
  }

  labels[start] = pen
  var edge: List<Cell> = [start]
  while edge.pop() is some(cell) {
    invariant every other in edge { other < labels.size and labels[other] == pen }
    invariant every other, label in labels {
      label == (old labels)[other]
        or ((old labels)[other] is none and label == pen and not is_walled[other])
    }

    invariant every other, label in labels {
      label != pen or edge.has(other) or is_spread_from(other, labels, shape, is_walled)
    }

    decreases labels.count(label => label is none) + edge.size

    spec left = labels.count(label => label is none) + edge.size
    for done, side in lattice.sides {
      invariant every other in edge { other < labels.size and labels[other] == pen }
      invariant every other, label in labels {
        label == (old labels)[other]
          or ((old labels)[other] is none and label == pen and not is_walled[other])
      }

      invariant labels[cell] == pen
      invariant every other, label in labels {
        label != pen
          or other == cell
          or edge.has(other)
          or is_spread_from(other, labels, shape, is_walled)
      }

      invariant every earlier in lattice.sides[..done] {
        if shape.neighbor(cell, earlier) is some(next) { is_walled[next] or labels[next] == pen }
      }

      invariant labels.count(label => label is none) + edge.size == left

      next = shape.neighbor(cell, side) else continue
      proof lattice.a_way_leads_back(shape, cell, side, next)
      if is_walled[next] or labels[next] is not none { continue }
      labels[next] = pen
      edge.push(next)
    }
  }
}

pub fn Pens.has_walls(self) -> Bool { not @labels.is_empty() }

// A cell's pen, or none if it's walled.
pub fn Pens.at(self, cell: Cell) -> Pen? {
  if @has_walls() { @labels.get(cell) else none } else { 0 }
}

pub fn Pens.is_open(self, cell: Cell) -> Bool { @at(cell) is not none }

pub fn Pens.are_together(self, a: Cell, b: Cell) -> Bool { not @has_walls() or @at(a) == @at(b) }

// Says that something may go straight from one cell to the other. Among walls that's only to a cell
// beside it, so that nothing can slip past one.
pub fn Pens.can_step(self, shape: Lattice, from: Cell, to: Cell) -> Bool {
  require from < shape.cell_count() and to < shape.cell_count()

  not @has_walls() or (@are_together(from, to) and shape.touches(from, to))
}

// The number of a pen's cells, and of all open cells, among the table's first `cell_count`.
pub spec fn Pens.area(self, pen: Pen, cell_count: Size) -> Int {
  range_list(0, cell_count).count(cell => @at(cell) == pen)
}

pub spec fn Pens.open_area(self, cell_count: Size) -> Int {
  range_list(0, cell_count).count(cell => @is_open(cell))
}

pub proof fn pens_cover_the_rest(pens: Pens, is_walled: [Bool]) {
  require every cell, walled in is_walled { pens.is_open(cell) != walled }
  claim pens.open_area(is_walled.size) == is_walled.size - is_walled.count(walled => walled)

  if not is_walled.is_empty() { pens_cover_the_rest(pens, is_walled[..is_walled.size - 1]) }
}

// The cells of each pen.
pub fn Pens.cells(self, shape: Lattice) -> List<List<Cell>> {
  claim result.size == @count and result.sum(cells => cells.size) == @open_area(shape.cell_count())
  claim every pen, cells in result {
    cells.size == @area(pen, shape.cell_count())
      and every cell in cells { cell < shape.cell_count() and @at(cell) == pen }
  }

  var found = List.filled(@count, List<Cell>())
  for cell in 0..shape.cell_count() {
    invariant found.sum(cells => cells.size) == @open_area(cell)

    if @at(cell) is some(pen) { found[pen].push(cell) }
  }

  found
}
