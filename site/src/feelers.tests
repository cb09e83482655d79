import ./fixtures { pens_with, row_of }

const shape = Lattice { columns: 9, rows: 9 }
const middle = 40
const red = Kind { hue: 0, size: :small, shine: :glossy }
const teal = Kind { hue: 18, size: :small, shine: :glossy }

// A table with a bead of one kind in each of these cells.
fn table_of(kind: Kind, cells: [Cell]) -> Ledger {
  var book = Ledger.new(List.filled(cells.size, kind), shape.cell_count(), 1)
  for bead, cell in cells { book.settle(bead, cell) }
  book
}

test "a bead fits its own kind best, bare table next, and another kind worst" {
  feelers = Feelers { shape }
  everywhere = List<Cell>.filled_by(81, cell => cell)
  expect feelers.fit(table_of(red, everywhere), red, middle) == 1000
  expect feelers.fit(table_of(red, []), red, middle) == 0
  expect feelers.fit(table_of(teal, everywhere), red, middle) == -300
}

test "only the beads nearby count, and not the one underfoot" {
  expect Feelers { shape }.fit(table_of(red, [middle, middle + 2, middle + 3, 0]), red, middle)
    == 33
}

test "a trait that isn't noticed makes no difference" {
  by_size = Feelers { shape, senses: Senses { size: true } }
  expect by_size.fit(table_of(teal, [39, 41, 42]), red, middle) == 100
}

test "close to a pin, its scent helps a bead of its kind most, and drives a stranger away" {
  fits = [(0, 93), (1, 93), (4, 93), (5, 93), (18, 93), (0, 75), (0, 65)].map(((hue, strength)) => {
    match_scents = List<List<Scent>>.filled(81, [Scent { kind: red, strength }])
    Feelers { shape, match_scents }.fit(table_of(red, []), Kind { ..red, hue }, middle)
  })

  expect fits == [572, 458, 114, 0, -155, 164, 0]
}

test "a pin that's a loose match neither helps a bead nor counts against it" {
  match_scents = List<List<Scent>>.filled(81, [Scent { kind: red, strength: 93 }])
  fits = [5, 6, 9, 10].map(
    hue => Feelers { shape, match_scents }.fit(table_of(red, []), Kind { ..red, hue }, middle)
  )
  expect fits == [0, 0, 0, -155]
}

test "of several pins, the one that helps most and the one that hinders most both count" {
  close = [(red, 75), (teal, 93), (red, 93), (teal, 75)].map(((kind, strength)) => Scent {
    kind,
    strength,
  })

  feelers = Feelers { shape, match_scents: List<List<Scent>>.filled(81, close) }
  expect feelers.fit(table_of(red, []), red, middle) == 572 - 155
}

// ## Walls

const wide = Lattice { columns: 15, rows: 9 }
const carried_over = 52
const row_between = row_of(wide, 4)

// The four nearest cells in the same row, and the five nearest two rows below.
const nine_cells: List<Cell> = [50, 51, 53, 54, 80, 81, 82, 83, 84]

fn chance_among_nine(walled: [Cell], pinned: [Size]) -> Int {
  var book = Ledger.new(List.filled(9, red), wide.cell_count(), 0)
  for bead, cell in nine_cells { book.settle(bead, cell) }
  for bead in pinned { book.set_pinned(bead, true) }
  var feelers = Feelers { shape: wide, pens: pens_with(wide, walled) }
  feelers.renew_scents(book)
  urges.drop_chance(feelers.fit(book, red, carried_over))
}

test "beads and pins in another pen count as bare, but a wall that closes no pen hides nothing" {
  expect chance_among_nine([], []) == 642
  expect chance_among_nine(row_between, []) == 215
  expect chance_among_nine(row_between, [each(4..9)]) == 215
  expect chance_among_nine(row_between[3..], []) == 642
  expect chance_among_nine(row_between[3..], [6]) == chance_among_nine([], [6]) == 1000
}

test "an ant follows the pin in its own pen, however near one in another is" {
  var book = Ledger.new([red, teal], wide.cell_count(), 0)
  for bead, cell in [Cell(45), 82] {
    book.settle(bead, cell)
    book.set_pinned(bead, true)
  }

  var walled = Feelers { shape: wide, pens: pens_with(wide, row_between) }
  walled.renew_scents(book)
  book.set_pinned(1, false)
  var alone = Feelers { shape: wide }
  alone.renew_scents(book)

  (kind, cell) = (each(red, teal), each(0..135))
  expect walled.lure_at(kind, cell, carried_over) == alone.lure_at(kind, cell, carried_over)
  expect walled.lure_at(teal, 82, 83) == 550
}
