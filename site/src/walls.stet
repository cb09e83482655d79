// The walls that the viewer has built.
import shading { Vec2 }
import ./lattice { Lattice }
import ./ledger { Cell }

// A wall's cells, in the order that they were laid. Each touches the one before, except after a
// gate or where the drag left the table.
pub type Wall = List<Cell>

// `standing` is oldest first. `is_walled` has an item for each cell, and `covered` counts those
// that are true. `has_run_out` says that a cell was refused, and that no wall has come down since.
pub type Walls {
  pub readonly shape: Lattice,
  pub readonly standing: List<Wall> = [],
  pub readonly is_walled: List<Bool>,
  pub readonly covered: Size = 0,
  pub readonly has_run_out: Bool = false,
}
  claim @is_walled.size == @shape.cell_count()
  claim @covered == @is_walled.count(is_walled => is_walled) <= @shape.cell_count() / 5
  claim are_cells_of(@is_walled, @standing)
  claim every method { @shape == old @shape }

// Says that a cell is walled exactly when some wall has it.
spec fn are_cells_of(is_walled: [Bool], standing: [Wall]) -> Bool {
  (every wall in standing {
    every cell in wall { cell < is_walled.size and is_walled[cell] }
  })
    and every cell in 0..is_walled.size {
      if is_walled[cell] {
        any wall in standing { wall.has(cell) }
      }
    }
}

pub fn Walls.new(shape: Lattice) -> Walls {
  Walls { shape, is_walled: List.filled(shape.cell_count(), false) }
}

// Adds a cell to the wall of a drag that began when `older` walls stood. Returns false if that
// would cover too much of the table.
pub fn Walls.lay(edit self, cell: Cell, older: Size) -> Bool {
  require cell < @shape.cell_count()
  claim result == (old @is_walled[cell] or (old @covered + 1) * 5 <= @shape.cell_count())
  claim if result {
    @is_walled == (old @is_walled).with_item_at(cell, true)
  } else {
    identical(self, Walls { ..old self, has_run_out: true })
  }

  if not @is_walled[cell] {
    if @covered == @shape.cell_count() / 5 {
      @has_run_out = true
      return false
    }

    @is_walled[cell] = true
    @covered += 1
  }

  if @standing.size <= older { @standing.push([]) }
  @standing[@standing.size - 1].push(cell)
  true
}

// The nearest wall that's in reach, or the newest on a tie.
pub fn Walls.near(self, at: Vec2, reach: F32) -> Size? {
  claim if result is some(number) { number < @standing.size }

  under: Cell? = if @shape.has(at) { @shape.cell_at(at) } else { none }
  var nearest: Size? = none, shortest = reach
  for number, wall in @standing {
    for cell in wall {
      // A cell's corner may be nearer to a neighbor's center than to its own.
      distance: F32 = if cell == under { 0.0 } else { (@shape.center(cell) - at).length() }
      if distance <= shortest { (nearest, shortest) = (number, distance) }
    }
  }

  nearest
}

pub fn Walls.take_down(edit self, number: Size) {
  require number < @standing.size
  claim @standing == (old @standing)[..number] + (old @standing)[number + 1..]
  claim every cell, is_walled in @is_walled {
    if is_walled { (old @is_walled)[cell] }
  }

  _ = @standing.remove(number)
  @is_walled = cells_of(@standing, @shape)
  @covered = @is_walled.count(is_walled => is_walled)
  @has_run_out = false
}

fn cells_of(standing: [Wall], shape: Lattice) -> List<Bool> {
  require every wall in standing {
    every cell in wall { cell < shape.cell_count() }
  }

  claim result.size == shape.cell_count() and are_cells_of(result, standing)

  var is_walled = List.filled(shape.cell_count(), false)
  for wall in standing {
    for cell in wall { is_walled[cell] = true }
  }

  is_walled
}
