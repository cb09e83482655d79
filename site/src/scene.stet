// Draws the world, from the table upward.
import browser
import gpu
import graphics { Frame, RenderPass, Texture }
import shading { Camera2d, Vec2, transparent }
import ./draw_ants
import ./draw_beads { Bead }
import ./draw_jar
import ./draw_pins { Pin }
import ./draw_ring
import ./draw_spoon
import ./draw_table
import ./draw_walls
import ./ledger { AntId, Cell }
import ./looks { Eyes }
import ./world { World }

// `pixel_size` is in the table's units.
data Scene { pixel_size: F32, time: F32 }

pub fn draw(canvas: HTMLCanvasElement, world: World, eyes: Eyes, seen: Camera2d, followed: AntId?) {
  var frame = Frame.new(canvas)

  // An F32 can't count hours finely, and nobody notices the glitter start over.
  scene = Scene {
    pixel_size: seen.size.y / F32(frame.height),
    time: F32(world.time.floor_mod(3600.0)),
  }

  (resting, raised) = beads_by_layer(world, eyes)
  pins = pins_of(world, eyes)
  glow = render_glow(edit frame, world, resting)
  frame.render_to_screen(draw_table.floor_color, (edit pass) => {
    pass.camera = seen
    scene.add_table(edit pass, world.shape.size(), glow)
    scene.add_scents(edit pass, pins, world)
    scene.add_beads(edit pass, resting)
    scene.add_ants(edit pass, world)
    scene.add_walls(edit pass, world)
    scene.add_beads(edit pass, raised)
    scene.add_pins(edit pass, pins)
    scene.add_ring(edit pass, world, followed)
    scene.add_spoon(edit pass, world)
    scene.add_jar(edit pass, world, eyes)
  })
}

// The beads that lie on the table, and then those that are above them. While a shake's beads
// are in the air, the pinned ones come last, so that they're still seen.
fn beads_by_layer(world: World, eyes: Eyes) -> (gpu.Buffer<Bead>, gpu.Buffer<Bead>) {
  var resting = List<Bead>(), raised = List<Bead>(), on_top = List<Bead>()
  is_shaken = world.count_tossed() > 0
  for id in 0..world.jar.poured {
    look = eyes.see(world.book.kinds[id])
    is_resting = world.book.places[id] is :lying(_) | :pinned(_)
    tossed = world.bodies[id].flight?.height() else 0.0
    bead = Bead {
      at: world.bodies[id].at,
      radius: look.radius * (1.0 + tossed * 0.4),
      color: look.color,
      shine: look.shine,
      height: if is_resting { 0.0 } else { 0.3 + tossed * 1.5 },
      quirk: shading.random(id),
    }

    if is_shaken and world.book.places[id] is :pinned(_) {
      on_top.push(bead)
    } else if is_resting {
      resting.push(bead)
    } else {
      raised.push(bead)
    }
  }

  raised.append(on_top)
  (gpu.Buffer.of(resting), gpu.Buffer.of(raised))
}

fn pins_of(world: World, eyes: Eyes) -> gpu.Buffer<Pin> {
  var pins = List<Pin>()
  for id, place in world.book.places {
    :pinned(cell) = place else continue
    color = eyes.see(world.book.kinds[id]).color
    pins.push(Pin { at: world.bodies[id].at, color, pen: pen_mark(world, cell) })
  }

  gpu.Buffer.of(pins)
}

// A number for a cell's pen, which is 0 for a wall.
fn pen_mark(world: World, cell: Cell) -> u32 {
  if world.pens.at(cell) is some(pen) { u32(pen + 1) } else { 0 }
}

// The glow is so soft that one pixel for each cell is enough, however close the viewer comes.
fn render_glow(edit frame: Frame, world: World, resting: gpu.Buffer<Bead>) -> Texture {
  frame.render_to_texture(world.shape.columns, world.shape.rows, transparent, (edit pass) => {
    pass.camera = Camera2d { top_left: Vec2.zero(), size: world.shape.size() }
    pass.draw_quads(
      resting,
      :add,
      bead => bead.glow_quad(),
      (pixel, bead) => bead.glow_at(pixel.position_2d()),
    )
  })
}

fn Scene.add_table(self, edit pass: RenderPass, size: Vec2, glow: Texture) {
  pass.fill(pixel => {
    at = pixel.position_2d()
    draw_table.color_at(at, size, pixel.sample(glow, at / size).rgb(), @pixel_size)
  })
}

// A scent is drawn only in its pin's pen.
fn Scene.add_scents(self, edit pass: RenderPass, pins: gpu.Buffer<Pin>, world: World) {
  shape = world.shape
  is_parted = world.pens.count > 1 and pins.size > 0
  marks = gpu.Buffer.of(
    List.filled_by(if is_parted { shape.cell_count() } else { 1 }, cell => pen_mark(world, cell))
  )
  pass.draw_quads(
    pins,
    :add,
    pin => pin.scent_quad(),
    (pixel, pin) => {
      at = pixel.position_2d()
      if is_parted and marks.items().get(shape.cell_at(at)) != pin.pen { return none }
      pin.scent_at(at, shape.size(), @time)
    },
  )
}

fn Scene.add_walls(self, edit pass: RenderPass, world: World) {
  if world.walls.standing.is_empty() { return }
  strips = gpu.Buffer.of(draw_walls.strips_of(world.walls))
  pass.draw_quads(
    strips,
    :premultiplied,
    strip => strip.quad(@pixel_size),
    (pixel, strip) => strip.base_at(pixel.position_2d(), @pixel_size),
  )
  pass.draw_quads(
    strips,
    :max,
    strip => strip.quad(@pixel_size),
    (pixel, strip) => strip.color_at(pixel.position_2d(), @pixel_size),
  )
}

fn Scene.add_beads(self, edit pass: RenderPass, layer: gpu.Buffer<Bead>) {
  pass.draw_quads(
    layer,
    :premultiplied,
    bead => bead.shadow_quad(),
    (pixel, bead) => bead.shadow_at(pixel.position_2d()),
  )
  pass.draw_quads(
    layer,
    :premultiplied,
    bead => bead.quad(@pixel_size),
    (pixel, bead) => bead.color_at(pixel.position_2d(), @pixel_size, @time),
  )
}

fn Scene.add_ants(self, edit pass: RenderPass, world: World) {
  pass.draw_quads(
    gpu.Buffer.of(world.ants.map(draw_ants.figure)),
    :premultiplied,
    ant => ant.quad(),
    (pixel, ant) => ant.color_at(pixel.position_2d(), @pixel_size),
  )
}

fn Scene.add_ring(self, edit pass: RenderPass, world: World, followed: AntId?) {
  ant = followed else return
  pass.draw_quads(
    gpu.Buffer.of([world.ants[ant].middle()]),
    :premultiplied,
    center => draw_ring.quad(center),
    (pixel, center) => draw_ring.color_at(center, pixel.position_2d(), @pixel_size),
  )
}

fn Scene.add_pins(self, edit pass: RenderPass, pins: gpu.Buffer<Pin>) {
  pass.draw_quads(
    pins,
    :premultiplied,
    pin => pin.quad(@pixel_size),
    (pixel, pin) => pin.color_at(pixel.position_2d(), @pixel_size),
  )
}

fn Scene.add_spoon(self, edit pass: RenderPass, world: World) {
  pass.draw_quads(
    gpu.Buffer.of(draw_spoon.figures(world.spoon)),
    :premultiplied,
    spoon => spoon.quad(),
    (pixel, spoon) => spoon.color_at(pixel.position_2d(), @pixel_size),
  )
}

fn Scene.add_jar(self, edit pass: RenderPass, world: World, eyes: Eyes) {
  colors = gpu.Buffer.of(eyes.glass)
  pass.draw_quads(
    gpu.Buffer.of(draw_jar.figures(world.jar)),
    :premultiplied,
    jar => jar.quad(),
    (pixel, jar) => jar.color_at(pixel.position_2d(), colors, @pixel_size),
  )
}
