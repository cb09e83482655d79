// The kinds of bead, and how alike two of them seem to an ant.

pub const hue_count = 36

// Hues lie round a wheel, so the last one is next to the first.
pub type Hue = Int where 0 <= it < hue_count

pub type BeadSize = tiny | small | medium | large
pub type Shine = frosted | pearly | glossy | glittering

pub data Kind { hue: Hue, size: BeadSize, shine: Shine }

// The traits that the ants notice. With none, every bead seems the same to them.
pub data Senses { hue: Bool = false, size: Bool = false, shine: Bool = false }

pub const same = 100
pub const clashing = -30

// A likeness above zero draws a bead in, and one below zero drives it away.
pub type Likeness = Int where clashing <= it <= same

// Beads one step apart in any trait still attract each other a little, which is what makes heaps
// shade into gradients.
const cost_per_hue = 11
const cost_per_grade = 70

pub fn Senses.likeness(self, a: Kind, b: Kind) -> Likeness {
  // Only a trait that the ants notice can set two beads apart, and it always does.
  claim (result == same)
    == ((not @hue or a.hue == b.hue)
      and (not @size or a.size == b.size)
      and (not @shine or a.shine == b.shine))

  // The costs are averaged. If they added up, nearly every pair would clash once the ants noticed
  // two traits, and no heap could get started.
  var cost = 0
  if @hue { cost += hues_apart(a.hue, b.hue) * cost_per_hue }
  if @size { cost += (Int(a.size) - Int(b.size)).abs() * cost_per_grade }
  if @shine { cost += (Int(a.shine) - Int(b.shine)).abs() * cost_per_grade }
  noticed = Int(@hue) + Int(@size) + Int(@shine)
  max(same - cost / max(noticed, 1), clashing)
}

fn hues_apart(a: Hue, b: Hue) -> Int {
  gap = (a - b).abs()
  min(gap, hue_count - gap)
}

// ## What "more like" means

// The fewest steps between two hues, either way round the wheel. It's said without `hues_apart`, so
// that a slip there can't change the meaning too.
spec fn steps_round(a: Hue, b: Hue) -> Int {
  min((a - b).floor_mod(hue_count), (b - a).floor_mod(hue_count))
}

spec fn steps_along(a: Int, b: Int) -> Int { max(a, b) - min(a, b) }

// Says that in every trait that's noticed, `near` is at least as close to `kind` as `far` is.
pub spec fn Senses.is_as_near(self, kind: Kind, near: Kind, far: Kind) -> Bool {
  (size, shine) = (Int(kind.size), Int(kind.shine))
  (not @hue or steps_round(kind.hue, near.hue) <= steps_round(kind.hue, far.hue))
    and (not @size or steps_along(size, Int(near.size)) <= steps_along(size, Int(far.size)))
    and (not @shine or steps_along(shine, Int(near.shine)) <= steps_along(shine, Int(far.shine)))
}

pub proof fn a_nearer_bead_is_more_alike(senses: Senses, kind: Kind, near: Kind, far: Kind) {
  require senses.is_as_near(kind, near, far)
  claim senses.likeness(kind, near) >= senses.likeness(kind, far)

  // Every step counts, until the beads are so far apart that they clash.
  claim senses.is_as_near(kind, far, near)
    or senses.likeness(kind, near) > senses.likeness(kind, far)
    or senses.likeness(kind, near) == clashing
}
