// What an ant is weighing up, for a viewer who follows it.
import ./beads { Kind }
import ./choices
import ./ledger { AntId, Ledger }
import ./urges { Roll }
import ./world { World }

// `fit` and `chance` are percentages. The chance is that of putting the bead down if it's being
// carried, and otherwise that of picking it up. There's none if there's no room to put it down.
pub data Verdict { kind: Kind, fit: Int, chance: Int? }

pub type Thought = searching | inspecting(Verdict) | carrying(Verdict)

pub fn thought_of(world: World, ant: AntId) -> Thought {
  cell = world.ants[ant].cell
  bead = world.book.jaws[ant] else world.book.movable_at(cell) else return :searching
  kind = world.book.kinds[bead]
  fit = world.feelers.fit(world.book, kind, cell)
  percent = (fit / 10).clamp(0, 100)
  if world.book.jaws[ant] is none {
    :inspecting(Verdict { kind, fit: percent, chance: urges.lift_chance(fit) / 10 })
  } else if world.book.cells[cell] is none {
    :carrying(Verdict { kind, fit: percent, chance: urges.drop_chance(fit) / 10 })
  } else {
    :carrying(Verdict { kind, fit: percent, chance: none })
  }
}

spec fn Thought.urge(self) -> Int? {
  match self {
    :searching => none
    :inspecting(verdict) | :carrying(verdict) => verdict.chance
  }
}

// An ant that chose here would act on just the share of its rolls that its urge says, rounded down
// to a percent. It has an urge exactly when it could act.
pub proof fn an_urge_is_the_real_chance(world: World, ant: AntId, roll: Roll, after: Ledger) {
  require ant < world.ants.size and world.ants[ant].cell < world.book.cells.size
  require choices.is_choice(world.book, after, ant, world.ants[ant].cell, world.feelers, roll)

  spec has_acted = after.places != world.book.places
  claim match thought_of(world, ant).urge() {
    none => not has_acted
    some(percent) => (if roll < max(percent * 10, 1) { has_acted })
      and (if roll >= percent * 10 + 9 { not has_acted })
  }
}
