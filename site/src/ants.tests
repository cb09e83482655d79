const shape = Lattice { columns: 20, rows: 20 }
const red = Kind { hue: 0, size: :small, shine: :glossy }

// An ant in the middle heads along the x axis, so the table's lower half is on its right. That half
// is covered in red beads.
fn lean_with(carried: Kind, keenness: feelers.Keenness) -> F32 {
  var book = Ledger.new(List.filled(200, red), 400, 0)
  for bead in 0..200 { book.settle(bead, 200 + bead) }
  ant = Ant { at: shape.size() / 2.0, heading: vec2(1.0, 0.0), cell: 210 }
  ant.lean(book, carried, Feelers { shape, keenness })
}

test "an ant turns toward beads like its own, and more sharply if it's keen" {
  expect 0.0 < lean_with(red, 0) < lean_with(red, 3) < lean_with(red, 10)
  expect lean_with(Kind { ..red, hue: 18 }, 10) == 0.0
}
