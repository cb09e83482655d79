// What the viewer's gestures do to the world.
import shading { Vec2 }
import ./ledger { BeadId }
import ./trowel { Trowel }
import ./world { World }

pub table Tool | label: Str | hint: Str {
  stir         | "Stir"     | "Drag through the beads to stir them."
  pin          | "Pin"      | "Tap a bead to pin it, or drag it somewhere new. Its kind will gather there."
  wall         | "Wall"     | "Drag to build a wall, or tap one to take it down."
  follow       | "Follow"   | "Tap an ant to follow it, or drag to look around."
}

// Places and lengths are the table's. A drag is any number of `drag`s, and then a `release`. With
// the Pin and Wall tools it starts with a `grab`, which is its one chance to choose a bead or to
// begin a wall.
pub type Gesture = tap(at: Vec2) | grab(at: Vec2) | drag(to: Vec2) | release | take_down_all

pub type Hand { pub readonly dragged: BeadId? = none, pub readonly trowel: Trowel? = none }

pub fn Hand.new() -> Hand { Hand {} }

// `reach` is the radius of the spoon's swirl. The Pin and Wall tools are finer.
pub fn Hand.use(edit self, tool: Tool, gesture: Gesture, edit world: World, reach: F32) {
  proved require if @dragged is some(bead) { bead < world.book.places.size }
  claim never panics
  claim world.book.has_same_beads(old world.book)
  claim world.feelers.senses == old world.feelers.senses

  // The spoon is held down just while the viewer drags it.
  claim world.spoon.is_held == ((tool, gesture) is (:stir, :drag(_)))

  // This is said apart from `fine_reach`, so that a slip there can't change the claims too.
  spec claimed_reach = reach / 2.0

  // Only the Pin tool changes a pin, and only it or a new wall changes the ledger. A tap is about
  // the nearest bead, and a drag is about the one that it grabbed, if any, until it ends or the
  // tool changes.
  spec held = match (tool, gesture) {
    (:pin, :grab(at)) => (old world).bead_near(at, claimed_reach)
    (:pin, :drag(_)) => old @dragged
    else => none
  }

  claim @dragged == held
  claim if (tool, gesture) is (:pin, :tap(at))
      and (old world).bead_near(at, claimed_reach) is some(bead) {
    world.book.has_toggled(old world.book, bead)
  } else if (tool, gesture) is (:pin, :drag(to)) and held is some(bead) {
    world.has_dragged(old world, bead, to)
  } else if (tool, gesture) is (:wall, :drag(_)) {
    world.book.keeps_beads_and_pins(old world.book) and world.book.jaws == old world.book.jaws
  } else {
    identical(world.book, old world.book)
  }

  // A wall only goes up in a drag with the Wall tool, and only comes down at its tap or the button.
  claim if gesture is :take_down_all {
    world.walls.standing.is_empty()
  } else if (tool, gesture) is (:wall, :tap(at))
      and (old world).walls.near(at, claimed_reach) is some(wall) {
    world.walls.standing
      == (old world.walls.standing)[..wall] + (old world.walls.standing)[wall + 1..]
  } else if (tool, gesture) is (:wall, :drag(_)) and old @trowel is not none {
    every cell, was_walled in old world.walls.is_walled {
      world.walls.is_walled[cell] or not was_walled
    }
  } else {
    world.walls == old world.walls
  }

  fine_reach = reach / 2.0
  match (tool, gesture) {
    (:stir, :tap(at) | :drag(at)) => world.dip_spoon(at, reach)
    (:pin, :tap(at)) => if world.bead_near(at, fine_reach) is some(bead) { world.toggle_pin(bead) }
    (:pin, :grab(at)) => @dragged = world.bead_near(at, fine_reach)
    (:pin, :drag(to)) => if @dragged is some(bead) { world.move_pin(bead, to) }
    (:wall, :tap(at)) => if world.walls.near(at, fine_reach) is some(wall) { world.take_down(wall) }
    (:wall, :grab(at)) => @trowel = Trowel.new(at, world.walls.standing.size)
    (:wall, :drag(to)) => if edit @trowel is some(trowel) {
      is_laid = world.build(trowel.move(to, world.shape), trowel.older)
      if not is_laid { @trowel = none }
    }
    (_, :take_down_all) => world.take_down_all()
    (:follow, _) | (_, :grab(_) | :release) => {}
  }

  // A key can change the tool in the middle of a drag.
  if (tool, gesture) is not (:pin, :grab(_) | :drag(_)) { @dragged = none }
  if (tool, gesture) is not (:wall, :grab(_) | :drag(_)) { @trowel = none }
  if (tool, gesture) is not (:stir, :drag(_)) { world.let_go() }
}
