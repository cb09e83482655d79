// How beads move. The ledger says which place a bead has, and its body says where it's seen.
import random { Rng }
import shading { Vec2, direction, exp, vec2 }
import ./lattice { Lattice }
import ./ledger { BeadId, Ledger }

// The distance that a bead rolls is its speed divided by this.
pub const friction: F32 = 2.2
const resting_speed: F32 = 3.0

pub data Body { at: Vec2 = Vec2.zero(), velocity: Vec2 = Vec2.zero() }

// Moves a loose bead, which settles in the first free cell that it crosses once it's slow enough.
pub fn Body.roll(
  edit self,
  bead: BeadId,
  edit book: Ledger,
  shape: Lattice,
  edit rng: Rng,
  seconds: F32,
) {
  require bead < book.places.size and book.cells.size == shape.cell_count()
  claim book.keeps_beads_and_pins(old book)

  @velocity *= exp(-friction * seconds)
  @at += @velocity * seconds
  @bounce_off_rim(shape)
  if @velocity.length() > resting_speed { return }

  cell = shape.cell_at(@at)
  if book.cells[cell] is none {
    book.settle(bead, cell)
    @velocity = Vec2.zero()
  } else {
    // It skitters on over the top of the heap.
    jolt = direction(F32(rng.float()) * 6.28)
    @velocity = (@velocity + jolt).normalize_or_zero() * (resting_speed * 1.5)
  }
}

fn Body.bounce_off_rim(edit self, shape: Lattice) {
  inside = shape.keep_inside(@at, 0.5)
  @velocity *= vec2(
    if inside.x == @at.x { 1.0 } else { -0.8 },
    if inside.y == @at.y { 1.0 } else { -0.8 },
  )
  @at = inside
}

// `share` is how much of the way it goes in this step.
pub fn Body.ease_toward(edit self, goal: Vec2, share: F32) { @at = @at.mix(goal, share) }
