// The viewer's spoon, which whirls the beads around it and drags them along.
import shading { Vec2, saturate }
import ./ants { Ant }
import ./bodies { Body }
import ./geometry { distance_to_line }
import ./ledger { Ledger }

const fastest_bead: F32 = 70.0
const lifting_seconds: F32 = 0.35

// In the latest step it went from `from` to `at`. `depth` is 1.0 while it's held down, and falls to
// 0.0 after it's let go, so that even a tap makes a swirl.
pub type Spoon {
  pub readonly at: Vec2 = Vec2.zero(),
  pub readonly radius: F32 = 1.0,
  pub readonly depth: F32 = 0.0,
  pub readonly is_held: Bool = false,
  from: Vec2 = Vec2.zero(),
  goal: Vec2 = Vec2.zero(),
}

pub fn Spoon.raised() -> Spoon { Spoon {} }

pub fn Spoon.dip(edit self, goal: Vec2, radius: F32) {
  if not @is_held { @at = goal }
  (@goal, @radius, @depth, @is_held) = (goal, radius, 1.0, true)
}

pub fn Spoon.let_go(edit self) { @is_held = false }

pub fn Spoon.step(edit self, seconds: F32) {
  (@from, @at) = (@at, @goal)
  if not @is_held { @depth = saturate(@depth - seconds / lifting_seconds) }
}

fn Spoon.touches(self, place: Vec2) -> Bool { distance_to_line(place, @from, @at) < @radius }

// Knocks loose all that it has touched, including what the ants there were carrying.
pub fn Spoon.stir(self, edit book: Ledger, edit poured: [Body], seconds: F32) {
  require poured.size <= book.places.size
  claim book.keeps_beads_and_pins(old book)
  claim every bead, place in book.places { place is :loose or place == (old book).places[bead] }
  claim every bead, body in poured { body.course == (old poured)[bead].course }

  sweep = (@at - @from) / max(seconds, 0.001)
  for bead, edit body in poured {
    if not @touches(body.at) or book.places[bead] is :pinned(_) { continue }
    book.knock_loose(bead)

    // Some beads are caught more squarely than others, which is what mixes them.
    outward = (body.at - @at).normalize_or_zero()
    swirl = (outward.perpendicular() + outward * 0.15) * (@radius * 4.0)
    wanted = swirl + sweep * 0.6
    speed = min(wanted.length(), fastest_bead) * (0.35 + shading.random(bead) * 0.65)
    body.velocity = wanted.normalize_or_zero() * speed
  }
}

pub fn Spoon.scare(self, edit colony: [Ant]) {
  claim every id, ant in colony {
    identical(ant, Ant { ..(old colony)[id], heading: ant.heading })
  }

  for edit ant in colony {
    if @touches(ant.at) { ant.heading = (ant.at - @at).normalize() else ant.heading }
  }
}
