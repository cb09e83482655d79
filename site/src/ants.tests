import ./fixtures { pens_with, row_of }

const shape = Lattice { columns: 20, rows: 20 }
const red = Kind { hue: 0, size: :small, shine: :glossy }

// An ant in the middle heads along the x axis, so the table's lower half is on its right. That half
// is covered in red beads.
fn lean_with(carried: Kind, keenness: feelers.Keenness) -> F32 {
  var book = Ledger.new(List.filled(200, red), 400, 0)
  for bead in 0..200 { book.settle(bead, 200 + bead) }
  ant = Ant { at: shape.size() / 2.0, heading: vec2(1.0, 0.0), cell: 210 }
  ant.lean(book, carried, Feelers { shape, keenness })
}

test "an ant turns toward beads like its own, and more sharply if it's keen" {
  expect 0.0 < lean_with(red, 0) < lean_with(red, 3) < lean_with(red, 10)
  expect lean_with(Kind { ..red, hue: 18 }, 10) == 0.0
}

test "an ant doesn't turn toward beads in another pen" {
  var book = Ledger.new(List.filled(160, red), 400, 0)
  for bead in 0..160 { book.settle(bead, 240 + bead) }
  ant = Ant { at: shape.center(205), heading: vec2(1.0, 0.0), cell: 205 }
  wall = row_of(shape, 11)
  leans = [wall[..0], wall[1..], wall[..]].map(walled => ant.lean(book, red, Feelers {
    shape,
    pens: pens_with(shape, walled),
  }))

  expect leans[0] > 0.0 and leans[1] == leans[0] and leans[2] == 0.0
}

test "a scent draws an ant only while it can feel a free cell, but always drives a stranger off" {
  (pin, gap) = (290, each(Cell(0), 210, 212))
  kinds = List.filled_by(400, bead => if bead == pin { red } else { Kind { ..red, hue: 9 } })
  var book = Ledger.new(kinds, 400, 0)
  for cell in 0..400 {
    if cell != gap { book.settle(cell, cell) }
  }

  var scented = Feelers { shape }
  book.set_pinned(pin, true)
  scented.renew_scents(book)
  ant = Ant { at: shape.center(210), heading: vec2(1.0, 0.0), cell: 210 }
  (drawn, unscented) = (ant.lean(book, red, scented), ant.lean(book, red, Feelers { shape }))
  expect if gap == 0 { drawn == unscented } else { drawn > unscented }
  expect ant.lean(book, Kind { ..red, hue: 22 }, scented) < 0.0
}

// The pin is four rows below the ant, the wall is in the row above it, and cell 170 is just beyond.
test "a free cell beyond a wall doesn't let a scent draw an ant" {
  (pin, wall, gap) = (290, row_of(shape, 9), each(Cell(170), 212))
  kinds = List.filled_by(400, bead => if bead == pin { red } else { Kind { ..red, hue: 9 } })
  var book = Ledger.new(kinds, 400, 0)
  for cell in 0..400 {
    if cell != gap and not wall.has(cell) { book.settle(cell, cell) }
  }

  book.set_pinned(pin, true)
  unscented = Feelers { shape, pens: pens_with(shape, wall) }
  var scented = copy unscented
  scented.renew_scents(book)
  ant = Ant { at: shape.center(210), heading: vec2(1.0, 0.0), cell: 210 }
  (drawn, plain) = (ant.lean(book, red, scented), ant.lean(book, red, unscented))
  expect if gap == 170 { drawn == plain } else { drawn > max(plain, 0.0) }
}

test "each roll takes an equal share of luck" {
  for roll in 0..1000 {
    expect roll_of((F32(roll) + 0.01) / 1000.0) == roll == roll_of((F32(roll) + 0.99) / 1000.0)
  }
}

// An ant walks into a free cell with a red bead, a thousand times over. `company` beads of one hue
// lie in the cells around. This counts the times that it puts the bead down.
fn drops_on_arrival(hue: beads.Hue, company: Size) -> Int {
  var book = Ledger.new([red] + List.filled(company, Kind { ..red, hue }), 400, 1)
  book.settle(0, 210)
  book.lift(0, 210)
  for k, offset in lattice.offsets_within(2.7)[..company] {
    book.settle(k + 1, shape.neighbor(210, offset) else panic("the cell is far from the rim"))
  }

  var rng = random.new(1), drops = 0
  for _ in 0..1000 {
    var tried = copy book
    var ant = Ant { at: shape.center(210) - vec2(0.6, 0.0), heading: vec2(1.0, 0.0), cell: 209 }
    ant.step(0, edit tried, Feelers { shape }, edit rng, 0.05)
    if tried.places[0] == :lying(210) { drops += 1 }
  }

  drops
}

test "a walking ant puts its bead down more often as the match gets better, right up to the best" {
  by_number = [0, 3, 6, 9, 12, 15, 20, 25, 30].map(company => drops_on_arrival(0, company))
  by_hue = [18, 10, 8, 7, 6, 5, 3, 1, 0].map(hue => drops_on_arrival(hue, 30))
  for drops in [by_number, by_hue] {
    expect drops == drops.sorted()
    expect drops[0] < 10 and drops[5..] == [1000; 4]
  }

  // Six of its kind make a fit of 200, where the chance is 386 in a thousand.
  expect 340 < by_number[2] < 430
}
