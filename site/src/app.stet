// The page: it passes the viewer's choices to the world, and steps and draws it on each frame.
import browser
import gpu
import graphics
import shading { Vec2, vec2 }
import widgets/tooltips
import ./camera { Camera }
import ./lattice { Lattice }
import ./readout { Readout }
import ./scene
import ./settings
import ./toolbar { Toolbar }
import ./world { World }

const longest_frame_ms = 100.0
const ms_between_readings = 1000.0

var screen: HTMLCanvasElement? = none
var has_gpu: Bool? = none

// A browser may take its GPU away, as after a long sleep, and then have none for a while.
task find_gpu {
  loop {
    @has_gpu = await gpu.start()
    if @has_gpu == true {
      await gpu.lost()
      @has_gpu = none
    }

    await sleep(2s)
  }
}

// The world keeps nothing on the GPU, so it just waits if that's lost.
task play {
  run while @screen is some(canvas)
  restart on settings.spill_count

  readout.clear()
  glass = settings.jar.colors()
  var last_frame = await Window.next_frame(), next_reading = 0.0
  var world = World.new(Lattice.for_window(size_of(canvas)), Random.below(1 << 30))
  loop {
    now = await Window.next_frame()

    // A hidden tab gets no frames, so the gap is limited.
    seconds = F32((now - last_frame).clamp(0.0, longest_frame_ms) / 1000.0)
    last_frame = now
    if @has_gpu != true { continue }

    world.notice(settings.senses)
    world.step(seconds, settings.pace.times)
    if now >= next_reading {
      readout.take_reading(world)
      next_reading = now + ms_between_readings
    }

    graphics.resize_to_display(canvas)
    scene.draw(
      canvas,
      world,
      glass,
      Camera { window: size_of(canvas), table_size: world.shape.size() }.seen(),
    )
  }
}

fn size_of(canvas: HTMLCanvasElement) -> Vec2 {
  vec2(F32(max(canvas.client_width, 1)), F32(max(canvas.client_height, 1)))
}

view Page() {
  <main class="dark">
    <header class="top">
      <h1>"The Bead Sorters"</h1>
      <Readout/>
    </header>
    <div class="tabletop">
      <canvas
        role="img"
        aria-label="Ants sorting glass beads on a table"
        on.mount={@screen = element}
      ></canvas>
      if @has_gpu == false { <p class="caption">"This page needs WebGPU."</p> }
    </div>
    <Toolbar/>
    <tooltips.Tooltips/>
  </main>
}
