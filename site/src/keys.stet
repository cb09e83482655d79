// The keyboard's shortcuts, and the help that lists them.
import icons { Icon }
import widgets/dialog
import widgets/shortcuts { Command }
import ./following
import ./hand { Tool }
import ./play
import ./settings { Trait }
import ./tabletop
import ./viewpoint

pub type Order =
  | take_tool(Tool)
  | notice(Trait)
  | swap_eyes
  | pause
  | hurry
  | spill
  | shake
  | zoom(F64)
  | look_at_all
  | help

pub const commands: List<Command<Order>> = [
  Command { id: :take_tool(:stir), label: "Stir", keys: "s" },
  Command { id: :take_tool(:pin), label: "Pin", keys: "p" },
  Command { id: :take_tool(:wall), label: "Wall", keys: "w" },
  Command { id: :take_tool(:follow), label: "Follow an ant", keys: "f" },
  Command { id: :notice(:hue), label: "Notice hue", keys: "1" },
  Command { id: :notice(:size), label: "Notice size", keys: "2" },
  Command { id: :notice(:shine), label: "Notice shine", keys: "3" },
  Command { id: :swap_eyes, label: "See as the ants do", keys: "e" },
  Command { id: :pause, label: "Pause the ants", keys: "k" },
  Command { id: :hurry, label: "Hurry the ants", keys: "h" },
  Command { id: :spill, label: "Spill the jar again", keys: "shift+n" },
  Command { id: :shake, label: "Shake the table", keys: "x" },
  Command { id: :zoom(1.5), label: "Zoom in", keys: "plus" },
  Command { id: :zoom(1.0 / 1.5), label: "Zoom out", keys: "-" },
  Command { id: :look_at_all, label: "Show the whole table", keys: "escape" },
  Command { id: :help, label: "Help", keys: "?" },
]

// On many keyboards a plus is typed with Shift, which counts as another shortcut.
const shifted_plus: Command<Order> = Command {
  id: :zoom(1.5),
  label: "Zoom in",
  keys: "shift+plus",
}

var listener = shortcuts.Listener()
var shows_help = false

pub fn press(event: KeyEvent) {
  order = @listener.press(event, commands + [shifted_plus]) else return
  if not event.repeat or order is :zoom(_) { run(order) }
}

fn run(order: Order) {
  claim if order != :spill { settings.spill never called }
  claim if order != :shake { play.ask_for_shake never called }

  match order {
    :take_tool(tool) => settings.pick_up(tool)
    :notice(which) => settings.toggle(which)
    :swap_eyes => settings.toggle_eyes()
    :pause => settings.set_pace(if settings.pace == :paused { :steady } else { :paused })
    :hurry => settings.set_pace(if settings.pace == :hurried { :steady } else { :hurried })
    :spill => settings.spill(settings.jar)
    :shake => play.ask_for_shake()
    :zoom(scale) => viewpoint.zoom_by(scale)
    :look_at_all => {
      tabletop.end_drag()
      following.stop_and_zoom_out()
    }
    :help => @shows_help = true
  }
}

pub view Help() {
  <button class="ghost icon" aria-label="Help" data-tip="Help" on.click={@shows_help = true}>
    <Icon name={icons.circle_question_mark}/>
  </button>
  if @shows_help {
    <dialog.Dialog aria-label="Help" class="help" on.close={@shows_help = false}>
      <h2 tabindex="-1" autofocus>"Nobody is in charge"</h2>
      <p>
        "An ant knows only what lies nearby. It tends to pick up a bead that differs from its "
        "surroundings, and to put it down among similar ones. The mosaic comes from that alone."
      </p>
      <p>
        "With the Wall tool, drag to part the table into pens, and tap a wall to take it down. A "
        "wall leaves a gate at a pin. Walls stay when you spill another jar."
      </p>
      <p>
        "To see the same beads sorted again, choose “Shake the table” in the menu of jars. Pins stay "
        "where they are, and each pen keeps its own beads."
      </p>
      <p>"Scroll or pinch to zoom. To look around, drag with two fingers or the right button."</p>
      <p class="wide-only">
        "With a keyboard, Tab to the table. The arrows move a sight, and Space uses the tool there. "
        "Hold it down to drag."
      </p>
      <shortcuts.Sheet commands={commands} class="wide-only"/>
      <footer>
        <button class="primary" on.click={@shows_help = false}>"Back to the table"</button>
      </footer>
    </dialog.Dialog>
  }
}
