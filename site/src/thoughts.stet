// What an ant made of the cell that it's in, for a viewer who follows it.
import ./beads { Kind }
import ./choices { Choice, Outcome }
import ./ledger { AntId, Ledger }
import ./urges { Roll }
import ./world { World }

// An ant that has no choice to tell of is `searching` if its jaws are empty, and else `carrying`.
pub type Thought = chose(Choice) | searching | carrying(kind: Kind, fit: Int, has_room: Bool)

pub fn thought_of(world: World, ant: AntId) -> Thought {
  // A choice is told of just while the ant's jaws are as it left them.
  claim result.choice()
    == if world.ants[ant].choice is some(choice)
        and choice.outcome.is_held == (world.book.jaws[ant] is not none) {
          some(choice)
        } else {
          none
        }

  (cell, held) = (world.ants[ant].cell, world.book.jaws[ant])
  if world.ants[ant].choice is some(choice) and choice.outcome.is_held == (held is not none) {
    return :chose(choice)
  }

  kind = world.book.kinds[held else return :searching]
  :carrying(kind, world.feelers.fit(world.book, kind, cell), world.book.cells[cell] is none)
}

// The bead that it's about.
pub fn Thought.kind(self) -> Kind? {
  match self {
    :chose(choice) => choice.kind
    :searching => none
    :carrying(kind, _, _) => kind
  }
}

spec fn Thought.choice(self) -> Choice? {
  if self is :chose(choice) { choice } else { none }
}

// ## The card's figures and words

pub fn match_percent(fit: Int) -> Int { (fit / 10).clamp(0, 100) }

// The chance that the ant had of acting, rounded down.
pub fn urge_percent(choice: Choice) -> Int {
  claim result * 10 <= choice.chance < result * 10 + 10
  claim if result >= 100 { choice.outcome is :picked_up | :put_down }

  choice.chance / 10
}

// No chance is ever zero.
pub fn urge_figure(choice: Choice) -> Text {
  if urge_percent(choice) == 0 { "<1%" } else { "{urge_percent(choice)}%" }
}

pub table words_for(outcome: Outcome) -> Str {
  :picked_up => "Picked it up"
  :left      => "Left it"
  :put_down  => "Put it down"
  :kept      => "Kept it"
}

// An ant has just chosen on the table `before`, as `Ant.step` claims. It acted on just the share of
// its rolls that its urge says, rounded down to a percent, and its card says whether it did.
pub proof fn an_urge_is_the_real_chance(before: Ledger, world: World, ant: AntId, roll: Roll) {
  require ant < world.ants.size and world.book.has_same_beads(before)
  require choices.is_choice(before, world.book, ant, world.ants[ant].cell, world.feelers, roll)
  require choices.is_record(
    world.ants[ant].choice,
    before,
    world.book,
    ant,
    world.ants[ant].cell,
    world.feelers,
  )

  spec has_acted = world.book.places != before.places
  claim match thought_of(world, ant).choice() {
    none => not has_acted
    some(choice) => (if roll < max(urge_percent(choice) * 10, 1) { has_acted })
      and (if roll >= urge_percent(choice) * 10 + 9 { not has_acted })
      and has_acted == (choice.outcome is :picked_up | :put_down)
  }
}
