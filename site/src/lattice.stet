// The table's shape. Beads rest in a honeycomb of cells, in which each odd row is shifted half a
// cell to the right. Places are measured from the top left corner, and a cell is 1.0 wide.
import shading { Vec2, vec2 }
import ./ledger { Cell }

pub const row_height: F32 = 0.8660254

pub type Side = Int where 1 <= it <= 1000
pub data Lattice { columns: Side, rows: Side }

// A table of the window's shape. A small window gets fewer cells, so that beads can still be seen.
pub fn Lattice.for_window(window: Vec2) -> Lattice {
  cell_count = (window.x * window.y / 36.0).clamp(1500.0, 15_000.0)
  aspect = (window.x / max(window.y, 1.0)).clamp(0.4, 3.0)
  columns = (cell_count * row_height * aspect).sqrt().to_int_clamped(1, 1000)
  Lattice { columns, rows: (cell_count / F32(columns)).to_int_clamped(1, 1000) }
}

pub fn Lattice.cell_count(self) -> Size { @columns * @rows }

pub fn Lattice.size(self) -> Vec2 { vec2(F32(@columns) + 0.5, F32(@rows) * row_height) }

pub fn Lattice.center(self, cell: Cell) -> Vec2 {
  (column, row) = (cell % @columns, cell / @columns)
  vec2(F32(column) + 0.5 + F32(row % 2) * 0.5, (F32(row) + 0.5) * row_height)
}

// The cell under a place. Off the table, it's a cell at the nearest edge.
pub fn Lattice.cell_at(self, at: Vec2) -> Cell {
  row = (at.y / row_height).to_int_clamped(0, @rows - 1)
  row * @columns + (at.x - F32(row % 2) * 0.5).to_int_clamped(0, @columns - 1)
}

pub fn Lattice.has(self, at: Vec2) -> Bool { 0.0 <= at.x < @size().x and 0.0 <= at.y < @size().y }

// The nearest place that's at least `margin` inside the rim.
pub fn Lattice.keep_inside(self, at: Vec2, margin: F32) -> Vec2 {
  at.min(@size() - margin).max(vec2(margin, margin))
}

pub type Steps = Int where -1000 <= it <= 1000

// The way from one cell to another, in rows down and in half cells to the right.
pub data Offset { down: Steps, halves: Steps }

pub fn Offset.length(self) -> F32 { vec2(F32(@halves) * 0.5, F32(@down) * row_height).length() }

// The ways to every other cell within a radius.
pub fn offsets_within(radius: F32) -> List<Offset> {
  reach = (radius * 2.0).to_int_clamped(0, 1000)
  var offsets = List<Offset>()
  for down in -reach..=reach {
    for halves in -reach..=reach {
      offset = Offset { down, halves }
      if (down + halves) % 2 == 0 and 0.0 < offset.length() <= radius { offsets.push(offset) }
    }
  }

  offsets
}

pub fn Lattice.neighbor(self, cell: Cell, offset: Offset) -> Cell? {
  claim if result is some(found) { found < @cell_count() }
  claim never panics

  from_row = cell / @columns
  row = from_row + offset.down
  halves = (cell - from_row * @columns) * 2 + from_row % 2 + offset.halves
  if 0 <= row < @rows and 0 <= halves < @columns * 2 { row * @columns + halves / 2 } else { none }
}

// The ways to the six cells that join one side to side.
pub const sides: List<Offset> = offsets_within(1.1)

// Four times the square of the distance between two cells' centers, which is a whole number.
pub fn Lattice.gap(self, a: Cell, b: Cell) -> Int {
  require a < @cell_count() and b < @cell_count()
  claim never panics

  (row_a, row_b) = (a / @columns, b / @columns)
  down = row_b - row_a
  halves = (b % @columns - a % @columns) * 2 + row_b % 2 - row_a % 2
  halves * halves + 3 * down * down
}

// Says that two cells join side to side, or are the same.
pub fn Lattice.touches(self, a: Cell, b: Cell) -> Bool {
  require a < @cell_count() and b < @cell_count()

  @gap(a, b) <= 4
}

pub fn Lattice.beside(self, cell: Cell) -> List<Cell> {
  claim every other in result { other < @cell_count() }

  sides.filter_map(side => @neighbor(cell, side))
}

// Says that `to` is one of the six cells beside `from`.
pub spec fn Lattice.leads(self, from: Cell, to: Cell) -> Bool {
  any side in sides { @neighbor(from, side) == to }
}

pub proof fn a_way_leads_back(shape: Lattice, from: Cell, side: Offset, to: Cell) {
  require from < shape.cell_count() and sides.has(side) and shape.neighbor(from, side) == to
  claim shape.leads(to, from)

  // The way back is the opposite side.
  spec back = Offset { down: -side.down, halves: -side.halves }
  prove to / shape.columns == from / shape.columns + side.down
  prove shape.neighbor(to, back) == from
}
