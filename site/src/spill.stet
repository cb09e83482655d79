// The jar, which sweeps across the table and pours out its beads.
import math { pi }
import random { Rng }
import shading { Vec2, cos, direction, saturate, sin, vec2 }
import ./beads { BeadSize, Kind, Shine }
import ./bodies { Body }
import ./lattice { Lattice }
import ./ledger { Cell }
import ./pens { Pen, Pens }
import ./shares { share_out }

const pouring_seconds: F32 = 6.0

pub fn mixed_beads(count: Size, edit rng: Rng) -> List<Kind> {
  List.filled_by(count, _ => Kind {
    hue: rng.below(beads.hue_count),
    size: BeadSize.all[rng.below(BeadSize.all.size)],
    shine: Shine.all[rng.below(Shine.all.size)],
  })
}

// Beads leave the jar in order, so the first `poured` of them are on the table.
pub type Spill { table_size: Vec2, pub readonly poured: Size = 0, seconds: F32 = 0.0 }

pub fn Spill.new(table_size: Vec2) -> Spill { Spill { table_size } }

// This is 1.0 when the jar is empty, and goes on growing as the jar is taken away.
pub fn Spill.progress(self) -> F32 { @seconds / pouring_seconds }

// The jar weaves along the table's longer side.
pub fn Spill.mouth(self) -> Vec2 {
  along = 0.15 + 0.86 * @progress()
  across = 0.5 + 0.26 * sin(@progress() * pi * 4.0)
  (if @is_wide() { vec2(along, across) } else { vec2(across, along) }) * @table_size
}

// The angle at which beads leave. The jar is drawn backward, away from what it has poured.
pub fn Spill.aim(self) -> F32 {
  swing = 0.55 * cos(@progress() * pi * 4.0)
  if @is_wide() { pi + swing } else { -pi / 2.0 - swing }
}

fn Spill.is_wide(self) -> Bool { @table_size.x >= @table_size.y }

// The width of the jar's neck.
pub fn Spill.neck(self) -> F32 { min(@table_size.x, @table_size.y) * 0.11 }

// Says that a pen holds its share of `count` by its number of cells, to within one.
pub spec fn is_share(held: Int, count: Size, pen: Pen, shape: Lattice, pens: Pens) -> Bool {
  open = pens.open_area(shape.cell_count())
  (held * open - count * pens.area(pen, shape.cell_count())).abs() < open
}

// Beads that were left to roll would miss the corners. So among walls each is dealt a cell, and
// they leave in about the order that the jar passes those.
pub fn Spill.deal(self, count: Size, shape: Lattice, pens: Pens, edit rng: Rng) -> List<Body> {
  proved require count < pens.open_area(shape.cell_count())
  claim result.size == count and every body in result { body.is_penned(:loose, [], shape, pens) }
  claim every pen in 0..pens.count {
    is_share(result.count(body => body.is_in(pen, pens)), count, pen, shape, pens)
  }

  cells = draw_cells(count, shape, pens, edit rng).sorted_by(cell => {
    place = shape.center(cell) / @table_size
    (if @is_wide() { place.x } else { place.y }) + shading.random(cell) * 0.25
  })

  cells.map(cell => Body { course: :bound_for(cell) })
}

// Draws each pen's share of `count` cells at random.
fn draw_cells(count: Size, shape: Lattice, pens: Pens, edit rng: Rng) -> List<Cell> {
  proved require count < pens.open_area(shape.cell_count())
  claim result.size == count
  claim every cell in result { cell < shape.cell_count() and pens.is_open(cell) }
  claim every pen in 0..pens.count {
    is_share(result.count(cell => pens.at(cell) == pen), count, pen, shape, pens)
  }

  by_pen = pens.cells(shape)
  shares = share_out(count, by_pen, :down)
  var drawn = List<Cell>()
  for done, cells in by_pen {
    invariant drawn.size == shares[..done].sum()
    invariant every cell in drawn {
      cell < shape.cell_count() and pens.at(cell) is some(pen) and pen < done
    }

    more = rng.sample(cells, shares[done])
    prove more.size == shares[done]
    prove every pen in 0..=done {
      (drawn + more).count(cell => pens.at(cell) == pen)
        == if pen == done { more.size } else { drawn.count(cell => pens.at(cell) == pen) }
    }

    drawn.append(more)
  }

  drawn
}

pub fn Spill.step(edit self, edit all: [Body], edit rng: Rng, seconds: F32) {
  claim every bead, body in all { body.course == (old all)[bead].course }

  @seconds = min(@seconds + seconds, pouring_seconds * 2.0)
  due = (saturate(@progress()) * F32(all.size)).to_int_clamped(0, all.size)
  for bead in @poured..due { @tumble_out(edit all[bead], edit rng) }
  @poured = due
}

fn Spill.tumble_out(self, edit body: Body, edit rng: Rng) {
  (side, vigor) = rng.float32_pair()
  sideways = side * 2.0 - 1.0
  distance = @neck() * (0.3 + 4.2 * vigor.sqrt())
  body.at = @mouth() + direction(@aim()).perpendicular() * (sideways * @neck() * 0.45)
  body.velocity = direction(@aim() + sideways * 1.45) * (distance * bodies.friction)
}
