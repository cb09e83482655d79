// Worlds that are laid out by hand. They set a World's own fields, which fixtures.tests can't.
import shading { vec2 }
import ./beads { Kind }
import ./lattice

const patch = Lattice { columns: 15, rows: 15 }
pub const red = Kind { hue: 0, size: :small, shine: :glossy }

pub data Laid { kind: Kind, cell: Cell, is_pinned: Bool = false }

// A world with no ants, and just these beads. One whose cell is taken stays in the jar.
pub fn laid_out(senses: Senses, laid: [Laid]) -> World {
  var world = World {
    ..World.new(patch, 0),
    book: Ledger.new(laid.map(one => one.kind), patch.cell_count(), 0),
    bodies: List.filled(laid.size, Body {}),
    ants: [],
  }

  world.notice(senses)
  for bead, one in laid {
    world.book.settle(bead, one.cell)
    if one.is_pinned { world.toggle_pin(bead) }
  }

  world
}

// One ant, a stray red bead, and a heap of red ones round a gap.
pub fn heap_and_stray(stray: Cell, gap: Cell) -> World {
  heap = lattice.offsets_within(2.7).filter_map(offset => patch.neighbor(gap, offset))
  var world = laid_out(Senses { hue: true }, (heap + [stray]).map(cell => Laid { kind: red, cell }))
  world.book = Ledger.new(world.book.kinds, patch.cell_count(), 1)
  for bead, cell in heap + [stray] { world.book.settle(bead, cell) }
  world.ants = [Ant { at: patch.center(0), heading: vec2(1.0, 0.0), cell: 0 }]
  world
}

// Has the first ant walk into this cell from the left.
pub fn send_ant(edit world: World, cell: Cell) {
  at = world.shape.center(cell) - vec2(0.6, 0.0)
  world.ants[0] = Ant { at, heading: vec2(1.0, 0.0), cell: cell - 1 }
  world.move_ants(0.05)
}
