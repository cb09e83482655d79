// How beads move. The ledger says which place a bead has, and its body says where it's seen.
import random { Rng }
import shading { Vec2, direction, exp, vec2 }
import ./lattice { Lattice }
import ./ledger { BeadId, Cell, Ledger }
import ./pens { Pens }

// The distance that a bead rolls is its speed divided by this.
pub const friction: F32 = 2.2
const resting_speed: F32 = 3.0

// A bead that rolls no farther than this can't get past the cells beside its own.
const longest_hop: F32 = 0.4

// `cell` is the one that it's in or over, which it may not be seen to have reached yet. It's none
// until the bead first comes to rest, and for that long it passes over walls.
pub data Body { at: Vec2 = Vec2.zero(), velocity: Vec2 = Vec2.zero(), cell: Cell? = none }

// Moves a loose bead, which settles in the first free cell that it crosses once it's slow enough.
pub fn Body.roll(
  edit self,
  bead: BeadId,
  edit book: Ledger,
  shape: Lattice,
  pens: Pens,
  edit rng: Rng,
  seconds: F32,
) {
  require bead < book.places.size and book.cells.size == shape.cell_count()
  claim book.keeps_beads_and_pins(old book)

  @velocity *= exp(-friction * seconds)
  cell = if @cell is some(from) and pens.has_walls() {
    @roll_in_pen(from, shape, pens, seconds)
  } else {
    @roll_on(shape, seconds)
  }

  if @cell is not none { @cell = cell }
  if @velocity.length() > resting_speed { return }

  if book.cells[cell] is none and pens.is_open(cell) {
    book.settle(bead, cell)
    (@velocity, @cell) = (Vec2.zero(), cell)
  } else {
    // It skitters on over the top of the heap.
    jolt = direction(F32(rng.float()) * 6.28)
    @velocity = (@velocity + jolt).normalize_or_zero() * (resting_speed * 1.5)
  }
}

// Returns the cell that it ends over.
fn Body.roll_on(edit self, shape: Lattice, seconds: F32) -> Cell {
  @at += @velocity * seconds
  @bounce_off_rim(shape)
  shape.cell_at(@at)
}

// Goes a cell at a time, so that it meets each wall however fast it is.
fn Body.roll_in_pen(edit self, from: Cell, shape: Lattice, pens: Pens, seconds: F32) -> Cell {
  // It may have been knocked loose while it was still seen on its way there.
  if shape.cell_at(@at) != from { @at = shape.center(from) }

  hops = (@velocity.length() * seconds / longest_hop).ceil().to_int_clamped(1, 1000)
  var cell = from
  for _ in 0..hops {
    before = @at
    next = @roll_on(shape, seconds / F32(hops))
    if pens.can_step(shape, cell, next) {
      cell = next
    } else {
      is_in_same_row = next / shape.columns == cell / shape.columns
      @velocity *= if is_in_same_row { vec2(-0.8, 1.0) } else { vec2(1.0, -0.8) }
      @at = before
    }
  }

  cell
}

fn Body.bounce_off_rim(edit self, shape: Lattice) {
  inside = shape.keep_inside(@at, 0.5)
  @velocity *= vec2(
    if inside.x == @at.x { 1.0 } else { -0.8 },
    if inside.y == @at.y { 1.0 } else { -0.8 },
  )
  @at = inside
}

// `share` is how much of the way it goes in this step.
pub fn Body.ease_toward(edit self, goal: Vec2, share: F32) { @at = @at.mix(goal, share) }

// A bead that an ant has left isn't seen to take a short cut through a wall.
pub fn Body.catch_up(edit self, cell: Cell, shape: Lattice, pens: Pens) {
  if pens.has_walls() and not pens.can_step(shape, shape.cell_at(@at), cell) {
    @at = shape.center(cell)
  }
}
