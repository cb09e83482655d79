// The loop that passes the viewer's choices to the world, steps it and draws it.
import browser
import gpu
import graphics
import ./following
import ./hand { Gesture, Hand }
import ./lattice { Lattice }
import ./looks { Eyes }
import ./readout
import ./scene
import ./settings
import ./tabletop
import ./world { World }

const longest_frame_ms = 100.0
const seconds_between_readings = 1.0

pub var has_gpu: Bool? = none

// A browser may take its GPU away, as after a long sleep, and then have none for a while.
task find_gpu {
  loop {
    @has_gpu = await gpu.start()
    if @has_gpu == true {
      await gpu.lost()
      @has_gpu = none
    }

    await sleep(2s)
  }
}

task run_frames {
  run while tabletop.screen is some(canvas)
  restart on settings.spill_count

  var last_frame = await Window.next_frame()
  var session = Session.start(canvas)
  loop {
    now = await Window.next_frame()

    // A hidden tab gets no frames, so the gap is limited.
    seconds = F32((now - last_frame).clamp(0.0, longest_frame_ms) / 1000.0)
    last_frame = now
    gestures = tabletop.take_gestures()

    // The world keeps nothing on the GPU, so it just waits if that's lost.
    if @has_gpu == true {
      session.obey_viewer(gestures)
      session.step(seconds)
      session.draw(canvas)
    }
  }
}

// All that starts over with each spill.
type Session { world: World, eyes: Eyes, hand: Hand = Hand.new(), next_reading: F64 = 0.0 }

fn Session.start(canvas: HTMLCanvasElement) -> Session {
  world = World.new(Lattice.for_window(tabletop.size_of(canvas)), Random.below(1 << 30))
  following.stop()
  readout.clear()
  tabletop.show_table(world.shape.size())
  Session { world, eyes: Eyes { glass: settings.jar.colors() } }
}

fn Session.obey_viewer(edit self, gestures: [Gesture]) {
  @world.notice(settings.senses)
  @world.set_keenness(settings.keenness)
  for gesture in gestures {
    @hand.use(settings.tool, gesture, edit @world, tabletop.viewpoint.reach())
    match (settings.tool, gesture) {
      (:follow, :tap(at)) => following.start(@world, at)
      (:follow, :drag(_, _)) => following.stop()
      else => {}
    }
  }
}

fn Session.step(edit self, seconds: F32) {
  @world.step(seconds, settings.pace.times)
  @eyes.adjust(settings.senses, settings.has_ants_eyes, seconds)
  following.keep_up(@world, @eyes, seconds)
  if @world.time >= @next_reading {
    readout.take_reading(@world)
    @next_reading += seconds_between_readings
  }
}

fn Session.draw(self, canvas: HTMLCanvasElement) {
  graphics.resize_to_display(canvas)
  tabletop.fit_to(canvas)
  scene.draw(canvas, @world, @eyes, tabletop.viewpoint.seen(), following.ant)
}
