import ./beads { Senses }
import ./fixtures { run_for, small_table }
import ./lattice { Lattice }
import ./ledger { Cell }
import ./world { heap_and_stray, send_ant }

// An ant is seldom sure to put its bead down, so it takes a few looks to catch one.
test "each ant's thought is about the bead that it chose about, or else the one in its jaws" {
  var world = World.new(small_table, 10), eager_to_drop = 0, content_to_leave = 0, crowded = 0
  run_for(edit world, 15, pace: 4.0)
  for _ in 0..20 {
    for id, ant in world.ants {
      (held, underfoot) = (world.book.jaws[id], world.book.cells[ant.cell])
      if held is some(bead) {
        expect thought_of(world, id).kind() == world.book.kinds[bead]
      }

      match thought_of(world, id) {
        :searching => expect held is none and ant.choice is none
        :chose(choice) if not choice.outcome.was_held => {
          expect choice.outcome == if held is none { :left } else { :picked_up }
          if match_percent(choice.fit) >= 55 and urge_percent(choice) == 0 { content_to_leave += 1 }
        }
        :chose(choice) => {
          expect choice.outcome == if held is none { :put_down } else { :kept }
          if match_percent(choice.fit) >= 45 and urge_percent(choice) == 100 { eager_to_drop += 1 }
        }
        :carrying(_, fit, has_room) => {
          expect held is not none and has_room == (underfoot is none)
          if match_percent(fit) >= 45 and not has_room { crowded += 1 }
        }
      }
    }

    run_for(edit world, 1)
  }

  expect eager_to_drop > 0 and content_to_leave > 0 and crowded > 0
}

// The bead, the match and the urge on a card.
data Told { kind: Kind, match_percent: Int, urge_percent: Int }

fn told_of(world: World, ant: AntId) -> Told? {
  :chose(choice) = thought_of(world, ant) else return none
  Told {
    kind: choice.kind,
    match_percent: match_percent(choice.fit),
    urge_percent: urge_percent(choice),
  }
}

test "an ant whose urge reads 100% has put its bead down there" {
  var world = World.new(small_table, 10), certain = 0
  run_for(edit world, 15, pace: 4.0)
  for _ in 0..400 {
    world.step(0.05)
    for id in 0..world.ants.size {
      if told_of(world, id)?.urge_percent != 100 { continue }
      expect world.book.jaws[id] is none
      certain += 1
    }
  }

  expect certain > 100
}

const patch = Lattice { columns: 16, rows: 14 }
type Spot = Int where 0 <= it < 224
type Event = walk | shake | stir(Spot) | build(List<Spot>) | pin(Spot) | notice(Senses)

// What an ant that enters this cell has to choose about, if anything.
fn choice_in(cell: Cell, before: World, ant: AntId) -> Told? {
  book = before.book
  bead = try match (book.jaws[ant], book.cells[cell]) {
    (some(held), none) => some(held)
    (none, some(lying)) if not book.has_pin_at(cell) => some(lying)
    else => none
  }

  fit = before.feelers.fit(book, book.kinds[bead], cell)
  chance = if book.jaws[ant] is none { urges.lift_chance(fit) } else { urges.drop_chance(fit) }
  Told {
    kind: book.kinds[bead],
    match_percent: (fit / 10).clamp(0, 100),
    urge_percent: chance / 10,
  }
}

// Watches from outside for one step. An ant's card changes only as it enters a cell.
fn watch_step(edit world: World, edit cards: List<Told?>) {
  before = copy world
  world.step(0.05)
  acted = List<AntId>
    .filled_by(cards.size, id => id)
    .filter(id => world.book.jaws[id] != before.book.jaws[id])
  for id, ant in world.ants {
    if ant.cell == before.ants[id].cell { continue }
    if thought_of(world, id) is :chose(choice) {
      expect words_for(choice.outcome) == match (before.book.jaws[id], world.book.jaws[id]) {
        (none, some(_)) => "Picked it up"
        (none, none) => "Left it"
        (some(_), none) => "Put it down"
        (some(_), some(_)) => "Kept it"
      }
    }

    // The ants take turns, so a neighbor may have changed the table before this one came.
    is_disturbed = acted.any(other => other < id and (world.ants[other].at - ant.at).length() < 4.5)
    cards[id] = if is_disturbed { told_of(world, id) } else { choice_in(ant.cell, before, id) }
  }
}

test "whatever happens, a card tells of the choice that its ant made as it entered its cell" (
  seed: u8,
  events: List<Event>,
) {
  var world = World.new(patch, seed)
  run_for(edit world, 10, pace: 0.0)
  var cards = List<Told?>.filled(world.ants.size, none)
  for event in List.filled(25, Event.walk) + events {
    before = copy world
    match event {
      :walk => for _ in 0..5 { watch_step(edit world, edit cards) }
      :shake => world.shake()
      :stir(spot) => {
        world.dip_spoon(patch.center(spot), 4.0)
        world.let_go()
        run_for(edit world, 1, pace: 0.0)
      }
      :build(spots) => _ = world.build(spots.map(spot => Cell(spot)), world.walls.standing.size)
      :pin(spot) => if world.book.cells[spot] is some(bead) { world.toggle_pin(bead) }
      :notice(senses) => world.notice(senses)
    }

    for id, ant in world.ants {
      is_upset = ant.cell != before.ants[id].cell or world.book.jaws[id] != before.book.jaws[id]
      if event is not :walk and is_upset { cards[id] = none }
      expect told_of(world, id) == cards[id]
    }
  }
}

// The match, the urge and the outcome, as the card words them.
fn figures_of(world: World) -> Text {
  match thought_of(world, 0) {
    :chose(choice) =>
      "{match_percent(choice.fit)}% {urge_figure(choice)} {words_for(choice.outcome)}"
    :searching => "searching"
    :carrying(_, _, has_room) => if has_room { "carrying" } else { "no room" }
  }
}

test "an ant lifts a stray bead, keeps it over bare table, and puts it down in a heap of its hue" {
  (stray, bare, taken, gap) = (33, 41, 141, 142)
  var world = heap_and_stray(stray, gap)
  expect figures_of(world) == "searching"

  send_ant(edit world, stray)
  expect figures_of(world) == "0% 90% Picked it up"
  var shaken = copy world
  shaken.shake()
  expect figures_of(shaken) == "searching"

  send_ant(edit world, bare)
  expect figures_of(world) == "0% <1% Kept it"

  send_ant(edit world, taken)
  expect figures_of(world) == "no room"

  send_ant(edit world, gap)
  expect figures_of(world) == "100% 100% Put it down"

  // This bead is off the heap's middle, and has 23 of the others in reach.
  send_ant(edit world, taken)
  expect figures_of(world) == "76% <1% Left it"
}
