// Following one ant: the view closes in on it, and a card shows what it made of its cell.
import shading { Rgb, Vec2, exp, white }
import ./beads { Kind }
import ./choices { Choice }
import ./ledger { AntId }
import ./looks { Eyes }
import ./settings { Pace }
import ./swatch { Swatch }
import ./thoughts { Thought, match_percent, thought_of, urge_figure, urge_percent, words_for }
import ./viewpoint
import ./world { World }

// After this long the viewer has the zoom back.
const closing_in_seconds: F32 = 1.5

pub var ant: AntId? = none
var seconds_followed: F32 = 0.0
var pace_before = Pace.steady
var thought = Thought.searching
var bead_color: Rgb = white

// An ant is too quick to watch at its usual pace, so this slows them all until it's let go.
pub fn start(world: World, near: Vec2) {
  if @ant is none {
    @pace_before = settings.pace
    if settings.pace != :paused { settings.set_pace(:slow) }
  }

  @ant = world.ant_near(near)
  @seconds_followed = 0.0
}

pub fn stop() {
  if @ant is not none and settings.pace == :slow and @pace_before != :paused {
    settings.set_pace(@pace_before)
  }

  @ant = none
}

pub fn stop_and_zoom_out() {
  stop()
  viewpoint.zoom_by(0.0)
}

pub fn keep_up(world: World, eyes: Eyes, seconds: F32) {
  if settings.tool != :follow { stop() }
  id = @ant else return
  @seconds_followed += seconds
  viewpoint.glide_to(
    world.ants[id].middle(),
    1.0 - exp(-6.0 * seconds),
    closes_in: @seconds_followed < closing_in_seconds,
  )
  @thought = thought_of(world, id)
  if @thought.kind() is some(kind) { @bead_color = eyes.see(kind).color }
}

pub view Card() {
  <section class="thought" aria-label="The ant that you're following">
    match @thought {
      :chose(choice) => <Decision choice={choice}/>
      :searching => <p>"Looking for a bead that's out of place"</p>
      :carrying(kind, fit, has_room) => {
        <BeadAndMatch doing="Carrying" kind={kind} fit={fit}/>
        if not has_room { <div class="no-room">"No room here"</div> }
      }
    }
    <button class="small" on.click={stop_and_zoom_out()}>"Let it go"</button>
  </section>
}

view Decision(choice: Choice) {
  doing = if choice.outcome.was_held { "Carrying" } else { "Inspecting" }
  label = if choice.outcome.was_held { "Urge to put down" } else { "Urge to pick up" }

  <BeadAndMatch doing={doing} kind={choice.kind} fit={choice.fit}/>
  <Gauge label={label} percent={urge_percent(choice)} figure={urge_figure(choice)}/>
  <div class="outcome">{words_for(choice.outcome)}</div>
}

view BeadAndMatch(doing: Str, kind: Kind, fit: Int) {
  percent = match_percent(fit)

  <p>
    <Swatch color={@bead_color}/>
    " {doing} a {kind.size.name} {kind.shine.name} bead"
  </p>
  <Gauge label="Match here" percent={percent} figure="{percent}%"/>
}

view Gauge(label: Str, percent: Int, figure: Str) {
  <div class="gauge">
    <span class="muted">{label}</span>
    <progress aria-label={label} max="100" value={percent}></progress>
    <span>{figure}</span>
  </div>
}
