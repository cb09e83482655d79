// How beads move. The ledger says which place a bead has, and its body says where it's seen.
import random { Rng }
import shading { Vec2, direction, exp, vec2 }
import ./ants { Ant }
import ./flights { Flight }
import ./lattice { Lattice }
import ./ledger { BeadId, Cell, Ledger, Place }
import ./pens { Pens }

// The distance that a bead rolls is its speed divided by this.
pub const friction: F32 = 2.2
const resting_speed: F32 = 3.0

// A bead that rolls no farther than this can't get past the cells beside its own.
const longest_hop: F32 = 0.4

// A bead's middle comes no nearer to the rim than this.
const rim_margin: F32 = 0.5

// `cell` is the one that it's in or over, which it may not be seen to have reached yet. It's none
// until the bead first comes to rest, and for that long it passes over walls. But a spill among
// walls deals it a cell at once, and it `is_bound` for that, over any wall, until it gets there. It
// has a `flight` from a shake until it comes down.
pub data Body {
  at: Vec2 = Vec2.zero(),
  velocity: Vec2 = Vec2.zero(),
  cell: Cell? = none,
  is_bound: Bool = false,
  flight: Flight? = none,
}

// Says that a bead which has rested is over an open cell, in the pen of its place in the ledger.
pub spec fn Body.is_penned(self, place: Place, colony: [Ant], shape: Lattice, pens: Pens) -> Bool {
  cell = @cell else return place is :loose
  cell < shape.cell_count() and pens.is_open(cell) and match place {
    :loose => true
    :lying(held_in) | :pinned(held_in) => pens.at(held_in) == pens.at(cell)
    :carried(ant) => ant < colony.size and pens.at(colony[ant].cell) == pens.at(cell)
  }
}

// Says that it's in the pen that it was in, unless it was still on its way from the jar.
pub spec fn Body.keeps_pen(self, before: Body, pens: Pens) -> Bool {
  if before.cell is some(from) { @cell is some(to) and pens.at(to) == pens.at(from) }
}

pub spec fn Body.is_taking_off(self) -> Bool { @flight is some(flight) and flight.flown == 0.0 }

// Moves a loose bead, which settles in the first free cell that it crosses once it's slow enough.
pub fn Body.roll(
  edit self,
  bead: BeadId,
  edit book: Ledger,
  shape: Lattice,
  pens: Pens,
  edit rng: Rng,
  seconds: F32,
) {
  require bead < book.places.size and book.cells.size == shape.cell_count()
  proved require book.places[bead] is :loose and @is_penned(:loose, [], shape, pens)
  claim book.keeps_beads_and_pins(old book)
  claim @keeps_pen(old self, pens) and @is_penned(:loose, [], shape, pens)
  claim book.places == old book.places
    or (@cell is some(cell) and book.places == (old book.places).with_item_at(bead, :lying(cell)))

  @velocity *= exp(-friction * seconds)
  cell = @travel(shape, pens, seconds)
  if @velocity.length() > resting_speed { return }

  if book.cells[cell] is none and pens.is_open(cell) {
    book.settle(bead, cell)
    (@velocity, @cell) = (Vec2.zero(), cell)
  } else {
    // It skitters on over the top of the heap.
    jolt = direction(F32(rng.float()) * 6.28)
    @velocity = (@velocity + jolt).normalize_or_zero() * (resting_speed * 1.5)
  }
}

// Moves a bead that's bound for its cell. It slows as any rolling bead does.
pub fn Body.roll_to_cell(edit self, shape: Lattice, seconds: F32) {
  claim @cell == old @cell

  cell = @cell else return
  @ease_toward(shape.center(cell), 1.0 - exp(-friction * seconds))
  if shape.cell_at(@at) == cell { (@is_bound, @velocity) = (false, Vec2.zero()) }
}

// Moves a tossed bead along its route. Once that's over, or a new wall has turned it back, it's
// left to roll.
pub fn Body.fly(edit self, shape: Lattice, pens: Pens, seconds: F32) {
  proved require @is_penned(:loose, [], shape, pens)
  claim @keeps_pen(old self, pens) and @is_penned(:loose, [], shape, pens)

  var flight = @flight.take() else return
  flight.flown += seconds
  var left = seconds
  while left > 0.0 and flight.turns.last() is some(turn) {
    needed = (turn - @at).length() / flight.speed
    spent = min(needed, left)
    @velocity = (turn - @at).normalize_or_zero() * flight.speed
    aimed = @at + @velocity * spent
    _ = if @is_bound { @roll_on(shape, spent) } else { @travel(shape, pens, spent) }
    has_bounced = (@at - aimed).length() > 0.01
    if has_bounced { return }
    if needed <= left { _ = flight.turns.pop() }
    left -= spent
  }

  if flight.is_over() { @velocity = Vec2.zero() } else { @flight = flight }
}

// Where a bead that's flying to this cell heads.
pub fn spot_in(cell: Cell, shape: Lattice) -> Vec2 {
  shape.keep_inside(shape.center(cell), rim_margin)
}

// Returns the cell that it ends over.
fn Body.travel(edit self, shape: Lattice, pens: Pens, seconds: F32) -> Cell {
  cell = if @cell is some(from) and pens.has_walls() {
    @roll_in_pen(from, shape, pens, seconds)
  } else {
    @roll_on(shape, seconds)
  }

  if @cell is not none { @cell = cell }
  cell
}

fn Body.roll_on(edit self, shape: Lattice, seconds: F32) -> Cell {
  @at += @velocity * seconds
  @bounce_off_rim(shape)
  shape.cell_at(@at)
}

// Goes a cell at a time, so that it meets each wall however fast it is.
fn Body.roll_in_pen(edit self, from: Cell, shape: Lattice, pens: Pens, seconds: F32) -> Cell {
  require from < shape.cell_count()
  claim result < shape.cell_count() and pens.are_together(from, result) and @cell == old @cell

  // It may have been knocked loose while it was still seen on its way there.
  if shape.cell_at(@at) != from { @at = shape.center(from) }

  hops = (@velocity.length() * seconds / longest_hop).ceil().to_int_clamped(1, 1000)
  var cell = from
  for _ in 0..hops {
    before = @at
    next = @roll_on(shape, seconds / F32(hops))
    if pens.can_step(shape, cell, next) {
      cell = next
    } else {
      is_in_same_row = next / shape.columns == cell / shape.columns
      @velocity *= if is_in_same_row { vec2(-0.8, 1.0) } else { vec2(1.0, -0.8) }
      @at = before
    }
  }

  cell
}

fn Body.bounce_off_rim(edit self, shape: Lattice) {
  inside = shape.keep_inside(@at, rim_margin)
  @velocity *= vec2(
    if inside.x == @at.x { 1.0 } else { -0.8 },
    if inside.y == @at.y { 1.0 } else { -0.8 },
  )
  @at = inside
}

// `share` is how much of the way it goes in this step.
pub fn Body.ease_toward(edit self, goal: Vec2, share: F32) { @at = @at.mix(goal, share) }

// A bead that an ant has left isn't seen to take a short cut through a wall.
pub fn Body.catch_up(edit self, cell: Cell, shape: Lattice, pens: Pens) {
  if pens.has_walls() and not pens.can_step(shape, shape.cell_at(@at), cell) {
    @at = shape.center(cell)
  }
}

// Gives the body of each resting or carried bead the cell of its place in the ledger.
pub fn note_cells(edit all: [Body], book: Ledger, colony: [Ant]) {
  require all.size == book.places.size and colony.size == book.jaws.size
  claim every bead, body in all {
    body.cell == match book.places[bead] {
      :lying(cell) | :pinned(cell) => some(cell)
      :carried(ant) => some(colony[ant].cell)
      :loose => (old all)[bead].cell
    }
  }

  for bead, edit body in all {
    match book.places[bead] {
      :lying(cell) | :pinned(cell) => body.cell = cell
      :carried(ant) => body.cell = colony[ant].cell
      :loose => {}
    }
  }
}
