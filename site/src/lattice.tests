const small = Lattice { columns: 7, rows: 6 }

test "a cell's center is in that cell" {
  cell = each(0..42)
  expect small.cell_at(small.center(cell)) == cell
}

test "a cell's neighbors are just the cells near it, even at the rim" {
  cell = each(0..42)
  found = offsets_within(2.7).filter_map(offset => small.neighbor(cell, offset))
  near = List<Cell>
    .filled_by(42, other => other)
    .filter(other => other != cell and (small.center(other) - small.center(cell)).length() < 2.7)
  expect found == near
}

test "a table takes the shape of its window" {
  aspect: F32 = each(0.5, 1.0, 2.2)
  shaped = Lattice.for_window(vec2(1200.0 * aspect, 1200.0))
  expect (shaped.size().x / shaped.size().y).is_near(aspect, 0.05)
  expect 14_800 < shaped.cell_count() <= 15_000
}

expect 1400 < Lattice.for_window(Vec2.zero()).cell_count() <= 1500
expect small.cell_at(vec2(-9.0, -9.0)) == 0 and small.cell_at(vec2(99.0, 99.0)) == 41

test "the gap between cells agrees with a ruler, and the cells beside one are those that touch it" {
  cell = each(0..42)
  others = List<Cell>.filled_by(42, other => other).filter(other => other != cell)
  for other in others {
    ruled = (small.center(other) - small.center(cell)).length_squared() * 4.0
    expect F32(small.gap(cell, other)).is_near(ruled, 0.01)
  }

  expect small.beside(cell) == others.filter(other => small.touches(cell, other))
}
