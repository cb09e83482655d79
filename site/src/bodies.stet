// How beads move. The ledger says which place a bead has, and its body says where it's seen.
import random { Rng }
import shading { Vec2, direction, exp, vec2 }
import ./ants { Ant }
import ./flights { Flight }
import ./lattice { Lattice }
import ./ledger { BeadId, Cell, Ledger, Place }
import ./pens { Pen, Pens }

// The distance that a bead rolls is its speed divided by this.
pub const friction: F32 = 2.2
const resting_speed: F32 = 3.0

// A bead that rolls no farther than this can't get past the cells beside its own.
const longest_hop: F32 = 0.4

// A bead's middle comes no nearer to the rim than this.
const rim_margin: F32 = 0.5

// How a bead stands to the walls, which is also what gives it a pen.
pub type Course =
  // It's from a spill without walls, and hasn't rested yet. It has no pen, and passes over walls.
  | astray
  // A spill among walls dealt it this cell. It's in that pen already, and gets there over any wall.
  | bound_for(Cell)
  // It's in or over this cell, which it may not be seen to have reached yet. Walls hold it in.
  | over(Cell)

// The cell whose pen the bead belongs to.
pub fn Course.cell(self) -> Cell? {
  match self {
    :astray => none
    :bound_for(cell) | :over(cell) => cell
  }
}

// A shake gives a bead a `flight` until it comes down, whatever its course.
pub data Body {
  at: Vec2 = Vec2.zero(),
  velocity: Vec2 = Vec2.zero(),
  course: Course = :astray,
  flight: Flight? = none,
}

pub spec fn Body.is_in(self, pen: Pen, pens: Pens) -> Bool {
  @course.cell() is some(cell) and pens.at(cell) == pen
}

// Says that only a loose bead is astray, and that any other's course has an open cell, in the pen
// of its place in the ledger.
pub spec fn Body.is_penned(self, place: Place, colony: [Ant], shape: Lattice, pens: Pens) -> Bool {
  cell = @course.cell() else return place is :loose
  cell < shape.cell_count() and pens.is_open(cell) and match place {
    :loose => true
    :lying(held_in) | :pinned(held_in) => pens.at(held_in) == pens.at(cell)
    :carried(ant) => ant < colony.size and pens.at(colony[ant].cell) == pens.at(cell)
  }
}

// Says that it belongs to the same pen as before, unless it was astray and had none.
pub spec fn Body.keeps_pen(self, before: Body, pens: Pens) -> Bool {
  if before.course.cell() is some(from) {
    @course.cell() is some(to) and pens.at(to) == pens.at(from)
  }
}

pub spec fn Body.is_taking_off(self) -> Bool { @flight is some(flight) and flight.flown == 0.0 }

// Nearly every bead comes through here in every frame, so its course is changed in place. In
// JavaScript, making a new one would slow the whole step.
pub fn Body.set_over(edit self, cell: Cell) {
  claim identical(self, Body { ..old self, course: :over(cell) })

  if edit @course is :over(under) { under = cell } else { @course = :over(cell) }
}

// Moves a loose bead on for one step.
pub fn Body.move_loose(
  edit self,
  bead: BeadId,
  edit book: Ledger,
  shape: Lattice,
  pens: Pens,
  edit rng: Rng,
  seconds: F32,
) {
  proved require bead < book.places.size and book.cells.size == shape.cell_count()
  proved require book.places[bead] is :loose and @is_penned(:loose, [], shape, pens)
  claim book.keeps_beads_and_pins(old book)
  claim @keeps_pen(old self, pens) and @is_penned(:loose, [], shape, pens)
  claim book.places == old book.places
    or (@course is :over(cell)
      and book.places == (old book.places).with_item_at(bead, :lying(cell)))

  match @course {
    _ if @flight is not none => @fly(shape, pens, seconds)
    :bound_for(cell) => @roll_to(cell, shape, seconds)
    :astray | :over(_) => @roll(bead, edit book, shape, pens, edit rng, seconds)
  }
}

// It settles in the first free cell that it crosses once it's slow enough.
fn Body.roll(
  edit self,
  bead: BeadId,
  edit book: Ledger,
  shape: Lattice,
  pens: Pens,
  edit rng: Rng,
  seconds: F32,
) {
  proved require bead < book.places.size and book.cells.size == shape.cell_count()
  proved require book.places[bead] is :loose and @is_penned(:loose, [], shape, pens)
  proved require @course is not :bound_for(_)
  claim book.keeps_beads_and_pins(old book)
  claim @keeps_pen(old self, pens) and @is_penned(:loose, [], shape, pens)
  claim book.places == old book.places
    or (@course is :over(cell)
      and book.places == (old book.places).with_item_at(bead, :lying(cell)))

  @velocity *= exp(-friction * seconds)
  cell = @travel(shape, pens, seconds)
  if @velocity.length() > resting_speed { return }

  if book.cells[cell] is none and pens.is_open(cell) {
    book.settle(bead, cell)
    (@velocity, @course) = (Vec2.zero(), :over(cell))
  } else {
    // It skitters on over the top of the heap.
    jolt = direction(F32(rng.float()) * 6.28)
    @velocity = (@velocity + jolt).normalize_or_zero() * (resting_speed * 1.5)
  }
}

// Moves a bead that's bound for this cell. It slows as any rolling bead does.
fn Body.roll_to(edit self, cell: Cell, shape: Lattice, seconds: F32) {
  claim @course == old @course or @course == :over(cell)

  @ease_toward(shape.center(cell), 1.0 - exp(-friction * seconds))
  if shape.cell_at(@at) == cell { (@course, @velocity) = (:over(cell), Vec2.zero()) }
}

// Moves a tossed bead along its route. Once that's over, or a new wall has turned it back, it's
// left to roll.
pub fn Body.fly(edit self, shape: Lattice, pens: Pens, seconds: F32) {
  proved require @is_penned(:loose, [], shape, pens)
  claim @keeps_pen(old self, pens) and @is_penned(:loose, [], shape, pens)

  var flight = @flight.take() else return
  flight.flown += seconds
  var left = seconds
  while left > 0.0 and flight.turns.last() is some(turn) {
    needed = (turn - @at).length() / flight.speed
    spent = min(needed, left)
    @velocity = (turn - @at).normalize_or_zero() * flight.speed
    aimed = @at + @velocity * spent
    _ = @travel(shape, pens, spent)
    has_bounced = (@at - aimed).length() > 0.01
    if has_bounced { return }
    if needed <= left { _ = flight.turns.pop() }
    left -= spent
  }

  if flight.is_over() { @velocity = Vec2.zero() } else { @flight = flight }
}

// Where a bead that's flying to this cell heads.
pub fn spot_in(cell: Cell, shape: Lattice) -> Vec2 {
  shape.keep_inside(shape.center(cell), rim_margin)
}

// Returns the cell that it ends over.
fn Body.travel(edit self, shape: Lattice, pens: Pens, seconds: F32) -> Cell {
  :over(from) = @course else return @roll_on(shape, seconds)
  cell = if pens.has_walls() {
    @roll_in_pen(from, shape, pens, seconds)
  } else {
    @roll_on(shape, seconds)
  }

  @set_over(cell)
  cell
}

fn Body.roll_on(edit self, shape: Lattice, seconds: F32) -> Cell {
  @at += @velocity * seconds
  @bounce_off_rim(shape)
  shape.cell_at(@at)
}

// Goes a cell at a time, so that it meets each wall however fast it is.
fn Body.roll_in_pen(edit self, from: Cell, shape: Lattice, pens: Pens, seconds: F32) -> Cell {
  require from < shape.cell_count()
  claim result < shape.cell_count() and pens.are_together(from, result) and @course == old @course

  // It may have been knocked loose while it was still seen on its way there.
  if shape.cell_at(@at) != from { @at = shape.center(from) }

  hops = (@velocity.length() * seconds / longest_hop).ceil().to_int_clamped(1, 1000)
  var cell = from
  for _ in 0..hops {
    before = @at
    next = @roll_on(shape, seconds / F32(hops))
    if pens.can_step(shape, cell, next) {
      cell = next
    } else {
      is_in_same_row = next / shape.columns == cell / shape.columns
      @velocity *= if is_in_same_row { vec2(-0.8, 1.0) } else { vec2(1.0, -0.8) }
      @at = before
    }
  }

  cell
}

fn Body.bounce_off_rim(edit self, shape: Lattice) {
  inside = shape.keep_inside(@at, rim_margin)
  if inside == @at { return }
  @velocity *= vec2(
    if inside.x == @at.x { 1.0 } else { -0.8 },
    if inside.y == @at.y { 1.0 } else { -0.8 },
  )
  @at = inside
}

// `share` is how much of the way it goes in this step.
pub fn Body.ease_toward(edit self, goal: Vec2, share: F32) { @at = @at.mix(goal, share) }

// A bead that an ant has left isn't seen to take a short cut through a wall.
pub fn Body.catch_up(edit self, cell: Cell, shape: Lattice, pens: Pens) {
  if not pens.has_walls() { return }
  under = shape.cell_at(@at)
  if under != cell and not pens.can_step(shape, under, cell) { @at = shape.center(cell) }
}

// A new wall has taken its cell, so it gets this one. If it's still on its way, it just heads here.
pub fn Body.move_aside(edit self, cell: Cell, shape: Lattice) {
  claim @course.cell() == cell

  match @course {
    :bound_for(_) => @course = :bound_for(cell)
    :astray | :over(_) => (@course, @at) = (:over(cell), shape.center(cell))
  }
}

// Gives the body of each resting or carried bead the cell of its place in the ledger.
pub fn note_cells(edit all: [Body], book: Ledger, colony: [Ant]) {
  require all.size == book.places.size and colony.size == book.jaws.size
  claim every bead, body in all {
    body.course == match book.places[bead] {
      :lying(cell) | :pinned(cell) => Course.over(cell)
      :carried(ant) => Course.over(colony[ant].cell)
      :loose => (old all)[bead].course
    }
  }

  for bead, edit body in all {
    match book.places[bead] {
      :lying(cell) | :pinned(cell) => body.set_over(cell)
      :carried(ant) => body.set_over(colony[ant].cell)
      :loose => {}
    }
  }
}
