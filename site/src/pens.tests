import ./fixtures { column_of, pens_with, row_of }

const shape = Lattice { columns: 8, rows: 7 }
type Spot = Int where 0 <= it < 56

expect pens_with(shape, []).count == 1 and not pens_with(shape, []).has_walls()
expect pens_with(shape, row_of(shape, 3)).count == 2
expect pens_with(shape, row_of(shape, 3)[1..]).count == 1
expect pens_with(shape, row_of(shape, 3) + column_of(shape, 4)).count == 4
expect pens_with(shape, shape.beside(27)).count == 2

// Goes by a ruler, and looks at every cell until no more can be reached.
fn reached_from(start: Cell, walled: [Cell]) -> List<Cell> {
  var reached: List<Cell> = [start], done = 0
  while done < reached.size {
    for cell in 0..56 {
      is_beside = (shape.center(cell) - shape.center(reached[done])).length() < 1.1
      if is_beside and not walled.has(cell) and not reached.has(cell) { reached.push(cell) }
    }

    done += 1
  }

  reached.sorted()
}

test "a pen is just the cells that can be reached without crossing a wall" (
  spots: List<Spot>,
  gaps: List<Spot>,
  start: Spot,
) {
  crossed = (row_of(shape, 3) + column_of(shape, 4)).filter(cell => not gaps.has(cell))
  walled = (crossed + spots.map(spot => Cell(spot))).filter(cell => cell != start)
  pens = pens_with(shape, walled)
  cells = List<Cell>.filled_by(56, cell => cell)
  expect cells.filter(cell => pens.are_together(start, cell)) == reached_from(start, walled)
  expect cells.all(cell => pens.is_open(cell) != walled.has(cell))
  expect Set.of(cells.filter_map(cell => pens.at(cell))).size == pens.count
}
