// The loop that passes the viewer's choices to the world, steps it and draws it.
import browser
import gpu
import graphics
import ./following
import ./gesture_queue
import ./hand { Gesture, Hand }
import ./lattice { Lattice }
import ./looks { Eyes }
import ./readout
import ./scene
import ./settings
import ./tabletop
import ./viewpoint
import ./walls { Walls }
import ./world { World }

const longest_frame_ms = 100.0
const seconds_between_readings = 1.0

// A GPU is only `missing` from a page that has never had one.
pub type GpuState = sought | missing | ready | lost
pub var gpu_state = GpuState.sought

// The walls that stand, if any do. They outlast the world at a spill.
pub var kept_walls: Walls? = none

// A shake waits for the next frame. It isn't a gesture, since that would end a drag.
var is_shake_due = false

pub fn ask_for_shake() { @is_shake_due = @gpu_state == :ready }

// No proof can say when a task restarts. So every page test checks, after each event, that the only
// worlds are the first and those that the viewer asked for.
var worlds_made = 0
tested claim @worlds_made <= settings.spill_count + 1

// A browser may take its GPU away, as after a long sleep, and then have none for a while.
task find_gpu {
  loop {
    if await gpu.start() {
      @gpu_state = :ready
      await gpu.lost()
      @gpu_state = :lost
    } else if @gpu_state == :sought {
      @gpu_state = :missing
    }

    await sleep(2s)
  }
}

task run_frames {
  run while tabletop.screen is some(canvas)
  restart on settings.spill_count

  claim Session.start.calls.size <= 1

  // Every gesture reaches the session before the frame is over.
  claim before Window.next_frame() {
    after gesture_queue.take_all() returned taken { Session.obey_viewer(gestures: taken) called }
  }

  // The card has to go before the canvas is measured for a new table.
  following.stop()
  var last_frame = await Window.next_frame()
  var session = Session.start(canvas)
  loop {
    now = await Window.next_frame()

    // A hidden tab gets no frames, so the gap is limited.
    seconds = F32((now - last_frame).clamp(0.0, longest_frame_ms) / 1000.0)
    last_frame = now
    session.obey_viewer(gesture_queue.take_all())
    is_shaken = replace(edit @is_shake_due, false)

    // The world keeps nothing on the GPU, so it just waits if that's lost.
    if @gpu_state == :ready {
      if is_shaken { session.shake() }
      session.step(seconds)
      session.draw(canvas)
    }
  }
}

// All that starts over with each spill.
type Session { world: World, eyes: Eyes, hand: Hand = Hand.new(), next_reading: F64 = 0.0 }
  claim if @hand.dragged is some(bead) { bead < @world.book.places.size }
  claim every method { @world.book.has_same_beads(old @world.book) }
  claim every method except [obey_viewer] {
    @world.book.keeps_beads_and_pins(old @world.book)
      and @world.feelers.senses == old @world.feelers.senses
  }

fn Session.start(canvas: HTMLCanvasElement) -> Session {
  seed = Random.below(1 << 30)
  world = if @kept_walls is some(kept) {
    World.within(kept, seed)
  } else {
    World.new(Lattice.for_window(viewpoint.size_of(canvas)), seed)
  }

  @worlds_made += 1
  readout.clear()
  viewpoint.show_table(world.shape.size())
  Session { world, eyes: Eyes { glass: settings.jar.colors() } }
}

fn Session.obey_viewer(edit self, gestures: [Gesture]) {
  claim @world.feelers.senses == old settings.senses
  claim if old settings.tool is not :pin | :wall or gestures.is_empty() {
    identical(@world.book, old @world.book)
  }

  claim if old settings.tool != :pin { @world.book.keeps_beads_and_pins(old @world.book) }

  // Once the viewer lets go, nothing is held.
  claim if gestures.last() is some(:tap(_) | :release) {
    @hand.dragged is none and @hand.trowel is none and not @world.spoon.is_held
  }

  @world.notice(settings.senses)
  @world.set_keenness(settings.keenness)
  (tool, pen_count) = (settings.tool, @world.pens.count)
  for made in gestures {
    invariant if @hand.dragged is some(bead) { bead < @world.book.places.size }

    // Nothing is done to a table that can't be seen, but a drag still has to end.
    gesture = if play.gpu_state == :ready { made } else { Gesture.release }
    @hand.use(tool, gesture, edit @world, viewpoint.current.reach())
    match (tool, gesture) {
      (:follow, :tap(at)) => following.start(@world, at)
      (:follow, :drag(_)) => following.stop()
      else => {}
    }
  }

  if not gestures.is_empty() { keep_walls(@world.walls) }
  if @world.pens.count != pen_count { readout.revise(@world) }
}

fn keep_walls(built: Walls) {
  @kept_walls = if built.standing.is_empty() { none } else { built }
}

fn Session.shake(edit self) { @world.shake() }

fn Session.step(edit self, seconds: F32) {
  @world.step(seconds, settings.pace.times)
  @eyes.adjust(settings.senses, settings.has_ants_eyes, seconds)
  following.keep_up(@world, @eyes, seconds)
  if @world.time >= @next_reading {
    readout.take_reading(@world)
    @next_reading += seconds_between_readings
  }
}

fn Session.draw(self, canvas: HTMLCanvasElement) {
  graphics.resize_to_display(canvas)
  viewpoint.fit_to(canvas)
  scene.draw(canvas, @world, @eyes, viewpoint.current.seen(), following.ant)
}
