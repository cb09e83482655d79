// What the viewer's gestures do to the world.
import shading { Vec2 }
import ./world { World }

// Places and lengths are the table's. A drag is any number of `drag`s, and then a `release`.
pub type Gesture = tap(at: Vec2) | drag(from: Vec2, to: Vec2) | release

// `reach` is the radius of the spoon's swirl.
pub fn stir(edit world: World, gesture: Gesture, reach: F32) {
  match gesture {
    :tap(at) => {
      world.dip_spoon(at, reach)
      world.let_go()
    }
    :drag(_, to) => world.dip_spoon(to, reach)
    :release => world.let_go()
  }
}
