// The page: it passes the viewer's choices to the world, and steps and draws it on each frame.
import browser
import gpu
import graphics
import widgets/tooltips
import ./hand { Hand }
import ./lattice { Lattice }
import ./looks { Eyes }
import ./readout { Readout }
import ./scene
import ./settings
import ./tabletop { Tabletop }
import ./toolbar { Toolbar }
import ./world { World }

const longest_frame_ms = 100.0
const ms_between_readings = 1000.0

var has_gpu: Bool? = none

// A browser may take its GPU away, as after a long sleep, and then have none for a while.
task find_gpu {
  loop {
    @has_gpu = await gpu.start()
    if @has_gpu == true {
      await gpu.lost()
      @has_gpu = none
    }

    await sleep(2s)
  }
}

// The world keeps nothing on the GPU, so it just waits if that's lost.
task play {
  run while tabletop.screen is some(canvas)
  restart on settings.spill_count

  readout.clear()
  var eyes = Eyes { glass: settings.jar.colors() }
  var last_frame = await Window.next_frame(), next_reading = 0.0
  var world = World.new(Lattice.for_window(tabletop.size_of(canvas)), Random.below(1 << 30))
  var fingers = Hand()
  tabletop.show_table(world.shape.size())
  loop {
    now = await Window.next_frame()

    // A hidden tab gets no frames, so the gap is limited.
    seconds = F32((now - last_frame).clamp(0.0, longest_frame_ms) / 1000.0)
    last_frame = now
    gestures = tabletop.take_gestures()
    if @has_gpu != true { continue }

    for gesture in gestures {
      fingers.use(settings.tool, gesture, edit world, tabletop.viewpoint.reach())
    }

    world.notice(settings.senses)
    world.step(seconds, settings.pace.times)
    if now >= next_reading {
      readout.take_reading(world)
      next_reading = now + ms_between_readings
    }

    eyes.adjust(settings.senses, settings.has_ants_eyes, seconds)
    graphics.resize_to_display(canvas)
    tabletop.fit_to(canvas)
    scene.draw(canvas, world, eyes, tabletop.viewpoint.seen())
  }
}

view Page() {
  <main class="dark">
    <header class="top">
      <h1>"The Bead Sorters"</h1>
      <Readout/>
    </header>
    <Tabletop>
      if @has_gpu == false {
        <p class="caption">"This page needs WebGPU."</p>
      } else if tabletop.hint is some(hint) {
        <p class="caption">{hint}</p>
      }
    </Tabletop>
    <Toolbar/>
    <tooltips.Tooltips/>
  </main>
}
