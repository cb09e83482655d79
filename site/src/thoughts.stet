// What an ant is weighing up, for a viewer who follows it.
import ./beads { Kind }
import ./ledger { AntId }
import ./urges
import ./world { World }

// `fit` and `chance` are percentages. The chance is that of putting the bead down if it's being
// carried, and otherwise that of picking it up.
pub data Verdict { kind: Kind, fit: Int, chance: Int }

pub type Thought = searching | inspecting(Verdict) | carrying(Verdict)

pub fn thought_of(world: World, ant: AntId) -> Thought {
  cell = world.ants[ant].cell
  bead = world.book.jaws[ant] else world.book.movable_at(cell) else return :searching
  kind = world.book.kinds[bead]
  fit = world.feelers.fit(world.book, kind, cell)
  percent = (fit / 10).clamp(0, 100)
  if world.book.jaws[ant] is none {
    :inspecting(Verdict { kind, fit: percent, chance: urges.lift_chance(fit) / 10 })
  } else {
    :carrying(Verdict { kind, fit: percent, chance: urges.drop_chance(fit) / 10 })
  }
}
