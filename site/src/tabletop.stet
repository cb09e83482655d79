// The canvas, and what the pointer and the keyboard do on it.
import browser
import shading { Vec2 }
import extra/gestures
import ./gesture_queue
import ./presses { Button, Press }
import ./settings
import ./viewpoint

pub var screen: HTMLCanvasElement? = none

var pointers = gestures.Pointers.new()

// There's one hand, so there's one press at most. One finger, the main button or Space makes it, if
// nothing else is down. Any other pointer moves the view, as does the finger that's left after a
// pinch.
var press: Press? = none

live is_by_pointer = @press is some(held) and held.button is :pointer(_, _)
live is_by_space = @press is some(held) and held.button is :space
live is_still = @press is some(held) and held.is_still()
live is_active = @press is some(held) and not held.is_spent()

task tell_press_of_view {
  run while @is_active
  restart on viewpoint.current

  if edit @press is some(held) and not held.follow_view(settings.tool, viewpoint.current) {
    end_drag()
  }
}

task tell_press_of_tool {
  restart on settings.tool

  if edit @press is some(held) { held.change_tool() }
}

// What was done stays, and the tool does nothing more until the next press.
pub fn end_drag() {
  if edit @press is some(held) { held.spend() }
  gesture_queue.push(:release)
}

fn begin(button: Button, may_stir: Bool = true) {
  begun = Press(button, viewpoint.current)
  if settings.tool == :stir and may_stir { gesture_queue.push(:drag(begun.reached)) }
  @press = begun
}

fn drag(from: Vec2, now: Button) {
  if edit @press is some(held) {
    for gesture in held.drag(settings.tool, from, now, viewpoint.current) {
      gesture_queue.push(gesture)
    }
  }
}

// ## The mouse and fingers

fn press_pointer(event: PointerEvent) {
  @pointers.press(event)
  if event.button == 0 and @pointers.count() == 1 and not @is_by_space {
    // A finger may be the first of a pinch, but a mouse can start stirring at once.
    return begin(:pointer(event.x, event.y), may_stir: not event.touch)
  }

  if @is_by_pointer { @press = none }
  gesture_queue.push(:release)
}

fn move_pointer(event: PointerEvent) {
  motion = @pointers.move(event) else return
  if not @is_by_pointer { return viewpoint.pan_and_zoom(motion) }
  if not @is_active { return }
  from = viewpoint.current.place_at(motion.x - motion.dx, motion.y - motion.dy)
  drag(from, :pointer(motion.x, motion.y))
  if settings.tool == :follow { viewpoint.pan_and_zoom(motion) }
}

fn lift_pointer(event: PointerEvent) {
  is_tap = @pointers.lift(event) and @is_by_pointer and @is_still
  gesture_queue.push(
    if is_tap { :tap(viewpoint.current.place_at(event.x, event.y)) } else { :release }
  )
  if @is_by_pointer and @pointers.count() == 0 { @press = none }
}

fn cancel_pointer(event: PointerEvent) {
  @pointers.cancel(event)
  gesture_queue.push(:release)
  if @is_by_pointer and @pointers.count() == 0 { @press = none }
}

// ## The keyboard

// The arrows move the sight only while the table has the focus, since the slider uses them too.
fn press_key(event: KeyEvent) {
  if event.key == " " { return press_space() }
  window = viewpoint.current.window.to_f64()
  motion = gestures.key(event, window.x, window.y) else return
  event.stop_propagation()
  from = viewpoint.current.sighted()
  viewpoint.steer(motion)
  if @is_by_space and motion.scale == 1.0 { drag(from, :space) }
}

fn press_space() {
  if not @is_by_space and @pointers.count() == 0 { begin(:space) }
}

fn lift_space() {
  if @is_by_space and @is_still { gesture_queue.push(:tap(viewpoint.current.sighted())) }
  cancel_space()
}

// The table doesn't hear of a key that's let go after the focus has left.
fn cancel_space() {
  if not @is_by_space { return }
  gesture_queue.push(:release)
  @press = none
}

pub view Tabletop(children: view()) {
  <div class="tabletop">
    <canvas
      role="img"
      aria-label="Ants sorting glass beads on a table"
      tabindex="0"
      on.keydown={press_key(event)}
      on.keyup={if event.key == " " { lift_space() }}
      on.blur={cancel_space()}
      on.mount={@screen = element}
      on.pointerdown={press_pointer(event)}
      on.pointermove={move_pointer(event)}
      on.pointerup={lift_pointer(event)}
      on.pointercancel={cancel_pointer(event)}
      on.contextmenu={event.prevent_default()}
      on.wheel.prevent={viewpoint.pan_and_zoom(gestures.wheel(event, always_zooms: true))}
    ></canvas>
    <div
      class="sight"
      style.left="{F64(viewpoint.current.sight.x) * 100.0}%"
      style.top="{F64(viewpoint.current.sight.y) * 100.0}%"
    ></div>
    children()
  </div>
}
