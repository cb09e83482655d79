// The jar, which sweeps across the table and pours out its beads.
import math { pi }
import random { Rng }
import shading { Vec2, cos, direction, saturate, sin, vec2 }
import ./beads { BeadSize, Kind, Shine }
import ./bodies { Body }

const pouring_seconds: F32 = 6.0

pub fn mixed_beads(count: Size, edit rng: Rng) -> List<Kind> {
  List.filled_by(count, _ => Kind {
    hue: rng.below(beads.hue_count),
    size: BeadSize.all[rng.below(BeadSize.all.size)],
    shine: Shine.all[rng.below(Shine.all.size)],
  })
}

// Beads leave the jar in order, so the first `poured` of them are on the table.
pub type Spill { table_size: Vec2, pub readonly poured: Size = 0, seconds: F32 = 0.0 }

pub fn Spill.new(table_size: Vec2) -> Spill { Spill { table_size } }

// This is 1.0 when the jar is empty, and goes on growing as the jar is taken away.
pub fn Spill.progress(self) -> F32 { @seconds / pouring_seconds }

// The jar weaves along the table's longer side.
pub fn Spill.mouth(self) -> Vec2 {
  along = 0.15 + 0.86 * @progress()
  across = 0.5 + 0.26 * sin(@progress() * pi * 4.0)
  (if @is_wide() { vec2(along, across) } else { vec2(across, along) }) * @table_size
}

// The angle at which beads leave. The jar is drawn backward, away from what it has poured.
pub fn Spill.aim(self) -> F32 {
  swing = 0.55 * cos(@progress() * pi * 4.0)
  if @is_wide() { pi + swing } else { -pi / 2.0 - swing }
}

fn Spill.is_wide(self) -> Bool { @table_size.x >= @table_size.y }

// The width of the jar's neck.
pub fn Spill.neck(self) -> F32 { min(@table_size.x, @table_size.y) * 0.11 }

pub fn Spill.step(edit self, edit all: [Body], edit rng: Rng, seconds: F32) {
  claim every bead, body in all { body.cell == (old all)[bead].cell }

  @seconds = min(@seconds + seconds, pouring_seconds * 2.0)
  due = (saturate(@progress()) * F32(all.size)).to_int_clamped(0, all.size)
  for bead in @poured..due { @tumble_out(edit all[bead], edit rng) }
  @poured = due
}

fn Spill.tumble_out(self, edit body: Body, edit rng: Rng) {
  (side, vigor) = rng.float32_pair()
  sideways = side * 2.0 - 1.0
  distance = @neck() * (0.3 + 4.2 * vigor.sqrt())
  body.at = @mouth() + direction(@aim()).perpendicular() * (sideways * @neck() * 0.45)
  body.velocity = direction(@aim() + sideways * 1.45) * (distance * bodies.friction)
}
