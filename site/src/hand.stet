// What the viewer's gestures do to the world.
import shading { Vec2 }
import ./ledger { BeadId }
import ./world { World }

pub table Tool | label: Str | hint: Str {
  stir         | "Stir"     | "Drag through the beads to stir them."
  pin          | "Pin"      | "Tap a bead to pin it, or drag it somewhere new. Its kind will gather there."
  follow       | "Follow"   | "Tap an ant to follow it, or drag to look around."
}

// Places and lengths are the table's. A drag is any number of `drag`s, and then a `release`.
pub type Gesture = tap(at: Vec2) | drag(from: Vec2, to: Vec2) | release

pub type Hand { dragged: BeadId? = none }

pub fn Hand.new() -> Hand { Hand {} }

// `reach` is the radius of the spoon's swirl. The other tools are finer.
pub fn Hand.use(edit self, tool: Tool, gesture: Gesture, edit world: World, reach: F32) {
  claim world.book.kinds == old world.book.kinds
  claim tool == :pin or identical(world.book, old world.book)

  match (tool, gesture) {
    (:stir, :tap(at) | :drag(_, at)) => world.dip_spoon(at, reach)
    (:pin, :tap(at)) => if world.bead_near(at, reach / 2.0) is some(bead) { world.toggle_pin(bead) }
    (:pin, :drag(from, to)) => {
      if @dragged is none { @dragged = world.bead_near(from, reach / 2.0) }
      if @dragged is some(bead) { world.move_pin(bead, to) }
    }
    (:follow, _) | (_, :release) => {}
  }

  if gesture is :tap(_) | :release {
    @dragged = none
    world.let_go()
  }
}
