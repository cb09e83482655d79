// What an ant made of the cell that it's in, for a viewer who follows it.
import ./beads { Kind }
import ./choices { Outcome }
import ./ledger { AntId, Ledger }
import ./urges { Roll }
import ./world { World }

// `percent` is the chance that the ant had of acting, rounded down.
pub data Urge { percent: Int, outcome: Outcome }

// `fit` is a percentage. An ant that has made no choice here has no urge, and may have no room.
pub data Verdict { kind: Kind, fit: Int, urge: Urge? = none, has_room: Bool = true }

pub type Thought = searching | inspecting(Verdict) | carrying(Verdict)

pub fn thought_of(world: World, ant: AntId) -> Thought {
  // An urge is shown just while the ant's jaws are as its choice left them.
  claim result.urge()
    == if world.ants[ant].choice is some(choice)
        and choice.outcome.is_held == (world.book.jaws[ant] is not none) {
          some(Urge { percent: choice.chance / 10, outcome: choice.outcome })
        } else {
          none
        }

  claim if result.urge() is some(urge) and urge.percent >= 100 {
    urge.outcome is :picked_up | :put_down
  }

  (cell, held) = (world.ants[ant].cell, world.book.jaws[ant])
  if world.ants[ant].choice is some(choice) and choice.outcome.is_held == (held is not none) {
    urge = Urge { percent: choice.chance / 10, outcome: choice.outcome }
    verdict = Verdict { kind: choice.kind, fit: percent_of(choice.fit), urge }
    return if choice.outcome.was_held { :carrying(verdict) } else { :inspecting(verdict) }
  }

  kind = world.book.kinds[held else return :searching]
  fit = percent_of(world.feelers.fit(world.book, kind, cell))
  :carrying(Verdict { kind, fit, has_room: world.book.cells[cell] is none })
}

fn percent_of(fit: Int) -> Int { (fit / 10).clamp(0, 100) }

// No chance is ever zero.
pub fn Urge.figure(self) -> Text {
  if @percent == 0 { "<1%" } else { "{@percent}%" }
}

pub table words_for(outcome: Outcome) -> Str {
  :picked_up => "Picked it up"
  :left      => "Left it"
  :put_down  => "Put it down"
  :kept      => "Kept it"
}

spec fn Thought.urge(self) -> Urge? {
  match self {
    :searching => none
    :inspecting(verdict) | :carrying(verdict) => verdict.urge
  }
}

// An ant has just chosen on the table `before`, as `Ant.step` claims. It acted on just the share of
// its rolls that its urge says, rounded down to a percent, and its card says whether it did.
pub proof fn an_urge_is_the_real_chance(before: Ledger, world: World, ant: AntId, roll: Roll) {
  require ant < world.ants.size and world.book.has_same_beads(before)
  require choices.is_choice(before, world.book, ant, world.ants[ant].cell, world.feelers, roll)
  require choices.is_record(
    world.ants[ant].choice,
    before,
    world.book,
    ant,
    world.ants[ant].cell,
    world.feelers,
  )

  spec has_acted = world.book.places != before.places
  claim match thought_of(world, ant).urge() {
    none => not has_acted
    some(urge) => (if roll < max(urge.percent * 10, 1) { has_acted })
      and (if roll >= urge.percent * 10 + 9 { not has_acted })
      and has_acted == (urge.outcome is :picked_up | :put_down)
  }
}
