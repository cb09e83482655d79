// How likely an ant is to pick a bead up or put it down. Both depend only on the bead's fit, which
// the card calls its match: 1000 is a bed of its own kind, 0 is bare table, and less than that is
// bad company.

pub const certain = 1000

// A chance is in thousandths. It comes up when a roll is below it.
pub type Chance = Int where 0 <= it <= certain
pub type Roll = Int where 0 <= it < certain

// Neither chance is ever zero, so that no heap is final and no ant is stuck with its bead.
const whim = 3

const tolerable_fit = 50
const perfect_fit = 440
const settled_fit = 520

pub fn drop_chance(fit: Int) -> Chance {
  claim result > 0
  claim if fit <= 0 { result < certain / 100 }
  claim if fit >= 500 { result == certain }

  appeal = fit.clamp(tolerable_fit, perfect_fit) - tolerable_fit
  whim + (certain - whim) * appeal / (perfect_fit - tolerable_fit)
}

// This falls as a square, so that a bead at the edge of a good heap is mostly left in peace.
pub fn lift_chance(fit: Int) -> Chance {
  claim result > 0
  claim if fit <= 0 { result >= certain * 9 / 10 }
  claim if fit >= 600 { result < certain / 100 }

  unease = settled_fit - fit.clamp(0, settled_fit)
  whim + 900 * (unease * unease) / (settled_fit * settled_fit)
}

pub proof fn a_better_fit_never_hurts(worse: Int, better: Int) {
  require worse <= better
  claim drop_chance(worse) <= drop_chance(better)
  claim lift_chance(worse) >= lift_chance(better)
}

expect [-300, 50, 245, 440, 2000].map(drop_chance) == [3, 3, 501, 1000, 1000]
expect [-300, 0, 260, 520, 2000].map(lift_chance) == [903, 903, 228, 3, 3]
