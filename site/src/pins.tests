test "each cell has the scent of the nearest pin, which fades with distance" {
  (red, teal) =
    (Kind { hue: 0, size: :small, shine: :glossy }, Kind { hue: 18, size: :small, shine: :glossy })
  var book = Ledger.new([red, teal], 40, 0)
  for bead in 0..2 {
    book.settle(bead, bead * 10)
    book.set_pinned(bead, true)
  }

  found = scents(book, Lattice { columns: 40, rows: 1 }, Pens.open())[0]
  expect found[0] == Scent { kind: red, strength: 100 }
  expect found[1] == Scent { kind: red, strength: 93 }
  expect found[4] == Scent { kind: red, strength: 75 }
  expect found[6] == Scent { kind: teal, strength: 75 }
  expect found[26] is none
}

const shape = Lattice { columns: 30, rows: 24 }
type Spot = Int where 0 <= it < 720
type Spots = List<Spot> where it.size <= 6

// Each bead has its number for a hue, so a scent says which pin it's from.
test "the scents agree with a ruler, wherever the pins are" (spots: Spots) {
  kinds = List.filled_by(spots.size, hue => Kind { hue, size: :small, shine: :glossy })
  var book = Ledger.new(kinds, shape.cell_count(), 0)
  for bead, cell in spots {
    book.settle(bead, cell)
    book.set_pinned(bead, true)
  }

  layer = scents(book, shape, Pens.open())[0]
  for cell in 0..shape.cell_count() {
    found = layer.get(cell) else none
    distances = spots.map(pin => (shape.center(pin) - shape.center(cell)).length())
    nearest = min(distances.min_by(distance => distance) else 16.0, 16.0)

    // A strength is rounded down to a whole number, which is worth 0.16 of a cell.
    expect -0.01 < 100.0 * (1.0 - nearest / 16.0) - F32(found?.strength else 0) < 1.01
    if found is some(scent) { expect distances[scent.kind.hue] < nearest + 0.17 }
  }

  for cell, close in close_scents(book, shape, Pens.open()) {
    in_range = List<Int>
      .filled_by(spots.size, bead => bead)
      .filter(
        bead => book.places[bead] is :pinned(pin)
          and (shape.center(pin) - shape.center(cell)).length() < 5.44
      )
    expect close.map(scent => Int(scent.kind.hue)) == in_range
  }
}
