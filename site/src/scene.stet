// Draws the world, from the table upward.
import browser
import gpu
import graphics { Frame, RenderPass, Texture }
import shading { Camera2d, Rgb, Vec2, transparent }
import ./draw_ants { Figure }
import ./draw_beads { Bead }
import ./draw_jar
import ./draw_pins { Pin }
import ./draw_spoon
import ./draw_table
import ./world { World }

pub fn draw(canvas: HTMLCanvasElement, world: World, glass: [Rgb], seen: Camera2d) {
  var frame = Frame.new(canvas)
  (size, pixel_size) = (world.shape.size(), seen.size.y / F32(frame.height))

  // An F32 can't count hours finely, and nobody notices the glitter start over.
  time = F32(world.time.floor_mod(3600.0))
  (resting, raised) = beads_by_layer(world, glass)
  pins = gpu.Buffer.of(world.pinned()
    .map(id => Pin { at: world.bodies[id].at, color: glass[world.book.kinds[id].hue] }))
  glow = render_glow(edit frame, world, resting)
  frame.render_to_screen(draw_table.floor_color, (edit pass) => {
    pass.camera = seen
    pass.fill(pixel => {
      at = pixel.position_2d()
      draw_table.color_at(at, size, pixel.sample(glow, at / size).rgb(), pixel_size)
    })

    pass.draw_quads(
      pins,
      :add,
      pin => pin.scent_quad(),
      (pixel, pin) => pin.scent_at(pixel.position_2d(), time),
    )
    draw_layer(edit pass, resting, pixel_size, time)
    pass.draw_quads(
      figures(world),
      :premultiplied,
      ant => ant.quad(),
      (pixel, ant) => ant.color_at(pixel.position_2d(), pixel_size),
    )
    draw_layer(edit pass, raised, pixel_size, time)
    pass.draw_quads(
      pins,
      :premultiplied,
      pin => pin.quad(pixel_size),
      (pixel, pin) => pin.color_at(pixel.position_2d(), pixel_size),
    )
    pass.draw_quads(
      gpu.Buffer.of(draw_spoon.figures(world.spoon)),
      :premultiplied,
      spoon => spoon.quad(),
      (pixel, spoon) => spoon.color_at(pixel.position_2d(), pixel_size),
    )
    colors = gpu.Buffer.of(glass)
    pass.draw_quads(
      gpu.Buffer.of(draw_jar.figures(world.jar)),
      :premultiplied,
      jar => jar.quad(),
      (pixel, jar) => jar.color_at(pixel.position_2d(), colors, pixel_size),
    )
  })
}

// The beads that lie on the table, and then those that are above them.
fn beads_by_layer(world: World, glass: [Rgb]) -> (gpu.Buffer<Bead>, gpu.Buffer<Bead>) {
  var resting = List<Bead>(), raised = List<Bead>()
  for id in 0..world.jar.poured {
    kind = world.book.kinds[id]
    is_resting = world.book.places[id] is :lying(_) | :pinned(_)
    bead = Bead {
      at: world.bodies[id].at,
      radius: draw_beads.radius_of(kind.size),
      color: glass[kind.hue],
      shine: kind.shine,
      height: if is_resting { 0.0 } else { 0.3 },
      quirk: shading.random(id),
    }

    if is_resting { resting.push(bead) } else { raised.push(bead) }
  }

  (gpu.Buffer.of(resting), gpu.Buffer.of(raised))
}

fn figures(world: World) -> gpu.Buffer<Figure> {
  gpu.Buffer.of(world.ants.map(ant => Figure {
    head: ant.at - ant.heading * 0.42,
    heading: ant.heading,
    stride: ant.stride,
  }))
}

// The glow is so soft that one pixel for each cell is enough, however close the viewer comes.
fn render_glow(edit frame: Frame, world: World, resting: gpu.Buffer<Bead>) -> Texture {
  frame.render_to_texture(world.shape.columns, world.shape.rows, transparent, (edit pass) => {
    pass.camera = Camera2d { top_left: Vec2.zero(), size: world.shape.size() }
    pass.draw_quads(
      resting,
      :add,
      bead => bead.glow_quad(),
      (pixel, bead) => bead.glow_at(pixel.position_2d()),
    )
  })
}

fn draw_layer(edit pass: RenderPass, layer: gpu.Buffer<Bead>, pixel_size: F32, time: F32) {
  pass.draw_quads(
    layer,
    :premultiplied,
    bead => bead.shadow_quad(),
    (pixel, bead) => bead.shadow_at(pixel.position_2d()),
  )
  pass.draw_quads(
    layer,
    :premultiplied,
    bead => bead.quad(pixel_size),
    (pixel, bead) => bead.color_at(pixel.position_2d(), pixel_size, time),
  )
}
