// How an ant walks.
import random { Rng }
import shading { Vec2, direction, vec2 }
import ./beads { Kind }
import ./choices { Choice }
import ./feelers { Feelers }
import ./lattice { Lattice }
import ./ledger { AntId, Cell, Ledger }
import ./pens { Pens }
import ./shares { share_out }
import ./urges { Roll }

const cells_a_second: F32 = 7.0
const handling_seconds: F32 = 0.15

// The feelers point about 35 degrees to either side.
const right_feeler: Vec2 = vec2(0.825, 0.565)
const left_feeler: Vec2 = vec2(0.825, -0.565)

// In a step any longer than this, an ant might pass over a cell without noticing it.
pub const longest_step: F32 = 0.07

// `at` is where its jaws are, and `heading` has a length of 1.0. It turns by `curve` radians for
// each cell that it walks, and stands still for the next `pause` seconds. `stride` moves its legs.
// `choice` is the one that it made as it entered its cell. That's kept for the viewer, and the ant
// never looks at it.
pub data Ant {
  at: Vec2,
  heading: Vec2,
  cell: Cell,
  curve: F32 = 0.0,
  pause: F32 = 0.0,
  stride: F32 = 0.0,
  choice: Choice? = none,
}

pub spec fn Ant.is_in_the_open(self, shape: Lattice, pens: Pens) -> Bool {
  @cell < shape.cell_count() and pens.is_open(@cell)
}

// Without walls the ants wait along the rim, and set off one by one as the beads arrive.
pub fn along_rim(count: Size, shape: Lattice, edit rng: Rng) -> List<Ant> {
  List.filled_by(count, _ => Ant.at_rim(shape, edit rng))
}

fn Ant.at_rim(shape: Lattice, edit rng: Rng) -> Ant {
  (x, y) = rng.normal32_pair()
  (depth, patience) = rng.float32_pair()
  outward = vec2(x, y).normalize() else vec2(1.0, 0.0)
  on_rim = outward / outward.max_abs_component()
  at = (on_rim * (0.97 - depth * 0.24) + 1.0) * shape.size() / 2.0
  Ant {
    at,
    heading: outward * -1.0,
    cell: shape.cell_at(at),
    pause: (1.0 - depth) * 3.0 + patience * 2.0,
    stride: patience,
  }
}

// Among walls the ants start anywhere, and each pen gets its share of them by its number of cells.
pub fn in_pens(count: Size, shape: Lattice, pens: Pens, edit rng: Rng) -> List<Ant> {
  proved require pens.open_area(shape.cell_count()) > 0
  claim every ant in result { ant.is_in_the_open(shape, pens) }

  by_pen = pens.cells(shape)
  var colony = List<Ant>()
  for pen, share in share_out(count, by_pen, :up) {
    invariant every ant in colony { ant.is_in_the_open(shape, pens) }

    cells = by_pen[pen]
    for _ in 0..share {
      colony.push(Ant.in_cell(cells[rng.below(cells.size)], shape, edit rng))
    }
  }

  colony
}

fn Ant.in_cell(cell: Cell, shape: Lattice, edit rng: Rng) -> Ant {
  (bearing, patience) = rng.float32_pair()
  Ant {
    at: shape.center(cell),
    heading: direction(bearing * 6.28),
    cell,
    pause: patience * 5.0,
    stride: patience,
  }
}

pub fn Ant.step(
  edit self,
  id: AntId,
  edit book: Ledger,
  feelers: Feelers,
  edit rng: Rng,
  seconds: F32,
) {
  require id < book.jaws.size and book.cells.size == feelers.shape.cell_count()
  require @cell < feelers.shape.cell_count()
  claim book.keeps_beads_and_pins(old book)

  // Unless it's pausing, it walks on, whatever it carries and whatever bead lies there. Only among
  // walls can something stop it.
  claim if old @pause > 0.0 {
    identical(self, Ant { ..old self, pause: old @pause - seconds })
  } else {
    identical(@at, (old self).walked(feelers.shape, feelers.pens, seconds).at)
      and (@cell == feelers.shape.cell_at(@at)
        or (feelers.pens.has_walls() and identical(@at, old @at) and @cell == old @cell))
  }

  // Among walls it only ever steps to a cell of its pen that's beside its own.
  claim if (old self).is_in_the_open(feelers.shape, feelers.pens) {
    @is_in_the_open(feelers.shape, feelers.pens)
      and feelers.pens.can_step(feelers.shape, old @cell, @cell)
  }

  // It makes one choice in each cell that it enters, by a roll that no bead has any say in.
  claim if @cell == old @cell {
    identical(book, old book) and @choice == old @choice
  } else {
    choices.is_choice(old book, book, id, @cell, feelers, next_roll(old rng))
      and choices.is_record(@choice, old book, book, id, @cell, feelers)
  }

  if @pause > 0.0 {
    @pause -= seconds
    return
  }

  if @walk(feelers.shape, feelers.pens, cells_a_second * seconds) is some(obstacle) {
    return @turn_from(obstacle, edit rng)
  }

  cell = feelers.shape.cell_at(@at)
  if cell == @cell { return }
  @cell = cell

  (luck, whim) = rng.float32_pair()
  carried_before = book.jaws[id]
  @choice = choices.choose(edit book, id, cell, feelers, roll_of(luck))
  if book.jaws[id] != carried_before { @pause = handling_seconds }

  @curve = (whim - 0.5) * 0.5
  if book.jaws[id] is some(bead) { @curve += @lean(book, book.kinds[bead], feelers) }
}

// `luck` is from 0.0 up to 1.0.
fn roll_of(luck: F32) -> Roll {
  (luck * F32(urges.certain)).to_int_clamped(0, urges.certain - 1)
}

spec fn next_roll(rng: Rng) -> Roll {
  var drawn_from = rng
  (luck, _) = drawn_from.float32_pair()
  roll_of(luck)
}

spec fn Ant.walked(self, shape: Lattice, pens: Pens, seconds: F32) -> Ant {
  var ant = self
  _ = ant.walk(shape, pens, cells_a_second * seconds)
  ant
}

pub fn Ant.middle(self) -> Vec2 { @at - @heading * 0.72 }

// If it bumps into something it stays where it is, and this is where that stands.
fn Ant.walk(edit self, shape: Lattice, pens: Pens, distance: F32) -> Vec2? {
  require @cell < shape.cell_count()
  claim never panics

  // It feels the rim coming, and turns toward the middle. Turning away from the nearest side would
  // trap it in a corner, where each side sends it to the other.
  if not shape.has(@at + @heading * 2.5) {
    @curve = F32(0.9).copysign(@heading.cross(shape.size() / 2.0 - @at))
  }

  if pens.has_walls() { @shy_from_walls(shape, pens) }
  @heading = (@heading + @heading.perpendicular() * (@curve * distance)).normalize() else @heading
  ahead = @at + @heading * distance
  next = shape.keep_inside(ahead, 0.3)
  if pens.has_walls() {
    // A wall can keep it from turning away from the rim, so it bumps into that too.
    if next != ahead { return next + (ahead - next).normalize_or_zero() }
    to = shape.cell_at(next)
    if not pens.can_step(shape, @cell, to) { return shape.center(to) }
  }

  @at = next
  @stride = shading.fract(@stride + distance * 0.8)
  none
}

// With a wall at both feelers it goes on, since there may be a gate between them.
fn Ant.shy_from_walls(edit self, shape: Lattice, pens: Pens) {
  is_right_open = pens.is_open(shape.cell_at(@at + @heading.rotate(right_feeler) * 1.2))
  is_left_open = pens.is_open(shape.cell_at(@at + @heading.rotate(left_feeler) * 1.2))
  if is_right_open != is_left_open {
    @curve = if is_right_open { 0.9 } else { -0.9 }
  }
}

// It takes any way that leads off, since a fixed rule would trap it in a corner of some shape.
fn Ant.turn_from(edit self, obstacle: Vec2, edit rng: Rng) {
  away = (@at - obstacle).normalize() else @heading
  @heading = away.rotate(direction((F32(rng.float()) - 0.5) * 2.6))
}

// An ant with a bead turns toward whichever feeler finds more beads like it, or their scent.
fn Ant.lean(self, book: Ledger, kind: Kind, feelers: Feelers) -> F32 {
  right = @feel_along(@heading.rotate(right_feeler), book, kind, feelers)
  left = @feel_along(@heading.rotate(left_feeler), book, kind, feelers)
  (F32(right - left) * (0.0004 + F32(feelers.keenness) * 0.0004)).clamp(-1.0, 1.0)
}

fn Ant.feel_along(self, way: Vec2, book: Ledger, kind: Kind, feelers: Feelers) -> Int {
  require @cell < book.cells.size == feelers.shape.cell_count()
  claim never panics

  // This loose bound is only to show that `lean` can't overflow.
  claim result.abs() <= 3000

  var found = 0
  for reach in 1..=3 {
    invariant found.abs() <= (reach - 1) * 1000

    tip = @at + way * (F32(reach) * 2.0)
    cell = feelers.shape.cell_at(tip)
    if feelers.shape.has(tip) {
      found += max(feelers.likeness_at(book, kind, cell, @cell), 0)
    }

    // A scent carries over the rim, or ants would always veer away from a pin that's beside it.
    // It doesn't draw an ant that has no room for its bead, or that would circle the pin for ever.
    lure = feelers.lure_at(kind, cell, @cell)
    if lure <= 0 or feelers.has_room_near(book, @cell) { found += lure }
  }

  found
}
