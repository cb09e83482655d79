// The page: it steps the world and draws it on each frame.
import browser
import gpu
import graphics
import shading { vec2 }
import ./camera { Camera }
import ./lattice { Lattice }
import ./scene
import ./world { World }

var screen: HTMLCanvasElement? = none
var has_gpu: Bool? = none

// A browser may take its GPU away, as after a long sleep, and then have none for a while.
task find_gpu {
  loop {
    @has_gpu = await gpu.start()
    if @has_gpu == true {
      await gpu.lost()
      @has_gpu = none
    }

    await sleep(2s)
  }
}

task play {
  run while @has_gpu == true and @screen is some(canvas)

  var last_frame = await Window.next_frame()
  window = vec2(F32(canvas.client_width), F32(canvas.client_height))
  var world = World.new(Lattice.for_window(window), Random.below(1 << 30))
  loop {
    now = await Window.next_frame()
    world.step(F32(min((now - last_frame) / 1000.0, 0.1)))
    last_frame = now
    graphics.resize_to_display(canvas)
    scene.draw(canvas, world, Camera { window, table_size: world.shape.size() }.seen())
  }
}

view Page() {
  <main>
    <canvas role="img" aria-label="Glass beads on a table" on.mount={@screen = element}></canvas>
    if @has_gpu == false { <p>"This page needs WebGPU."</p> }
  </main>
}
