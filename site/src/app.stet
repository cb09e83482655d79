// The page. play.stet runs the world that it shows.
import widgets/tooltips
import ./ants
import ./choices
import ./following
import ./gesture_queue
import ./hand
import ./hints
import ./keys
import ./ledger
import ./play
import ./readout { Readout }
import ./refuges
import ./settings
import ./shake
import ./spoon
import ./tabletop { Tabletop }
import ./toolbar { Toolbar }
import ./world

// New beads only come with a new session, and only the shelf and its shortcut ask for one.
claim never uses ledger.Ledger.new except [play.Session.start]
claim never uses play.Session.start except [play.run_frames]
claim never uses settings.spill except [toolbar.Shelf, keys.run]

// An ant only ever picks a bead up or puts it down by its own choice, as it walks.
claim never uses ledger.Ledger.lift except [choices.choose]
claim never uses ledger.Ledger.put_down except [choices.choose]
claim never uses choices.choose except [ants.Ant.step]

// Once it's down, only the spoon, a dragged pin, a new wall or a shake sets it rolling again.
claim never uses ledger.Ledger.knock_loose except [
  spoon.Spoon.stir,
  ledger.Ledger.move_pin,
  refuges.Upheaval.move_beads,
  shake.toss_all,
]

claim never uses spoon.Spoon.stir except [world.World.move_spoon]
claim never uses refuges.Upheaval.move_beads except [world.World.build]
claim never uses shake.toss_all except [world.World.shake]

// Only the shelf and its shortcut ask for a shake.
claim never uses world.World.shake except [play.Session.shake]
claim never uses play.Session.shake except [play.run_frames]
claim never uses play.ask_for_shake except [toolbar.Shelf, keys.run]

// A pin only ever changes by a gesture.
claim never uses ledger.Ledger.set_pinned except [hand.Hand.use]
claim never uses hand.Hand.use except [play.Session.obey_viewer]

// A wall only ever changes by a gesture too.
claim never uses world.World.build except [hand.Hand.use]
claim never uses world.World.take_down except [hand.Hand.use]
claim never uses world.World.take_down_all except [hand.Hand.use]

// Nothing can take a gesture on its way to the world.
claim never uses gesture_queue.take_all except [play.run_frames]

view Page() {
  <main class="dark" on.keydown={keys.press(event)}>
    <header class="top">
      <h1>"The Bead Sorters"</h1>
      if settings.tool == :wall and play.kept_walls is not none {
        <button class="take-down" on.click={gesture_queue.push(:take_down_all)}>
          "Take down all walls"
        </button>
      }
      <Readout/>
      <keys.Help/>
    </header>
    <Tabletop><Caption/></Tabletop>
    if following.ant is not none { <following.Card/> }
    <Toolbar/>
    <tooltips.Tooltips/>
  </main>
}

view Caption() {
  if play.gpu_state == :missing {
    <p class="caption">"This page needs WebGPU."</p>
  } else if play.gpu_state == :lost {
    <p class="caption" role="alert">"Waiting for the GPU. Your table is kept."</p>
  } else if settings.tool == :wall and play.kept_walls is some(walls) and walls.has_run_out {
    <p class="caption" role="alert">"No more wall. Take some down."</p>
  } else if hints.hint is some(hint) {
    <p class="caption">{hint}</p>
  }
}
