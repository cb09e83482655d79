// The controls under the table.
import icons { Icon }
import extra/zoomable/buttons
import widgets/menus
import ./camera
import ./hand { Tool }
import ./jars { Jar }
import ./play
import ./settings { Pace, Trait }
import ./swatch { Swatch }
import ./viewpoint

pub view Toolbar() {
  <footer class="toolbar">
    <Tools/>
    <ZoomButtons/>
    <Noticing/>
    <Landscape/>
    <Paces/>
    <Shelf/>
  </footer>
}

table tool_icon(tool: Tool) -> icons.Drawing {
  :stir   => icons.tornado
  :pin    => icons.pin
  :wall   => icons.brick_wall
  :follow => icons.search
}

view Tools() {
  <div class="segmented" role="group" aria-label="Tool">
    for tool in Tool.all {
      <button aria-pressed={settings.tool == tool} on.click={settings.pick_up(tool)}>
        <Icon name={tool_icon(tool)} class="wide-only"/>
        {tool.label}
      </button>
    }
  </div>
}

view ZoomButtons() {
  <buttons.Buttons
    can_zoom_in={viewpoint.current.lens.scale < camera.most_zoom}
    can_zoom_out={viewpoint.current.lens.scale > 1.0}
    on.zoom={viewpoint.zoom_by(value)}
  />
}

view Noticing() {
  <div class="row">
    <span class="muted wide-only">"Ants notice"</span>
    <div class="segmented" role="group" aria-label="What the ants notice">
      for which in Trait.all {
        <button aria-pressed={settings.is_noticed(which)} on.click={settings.toggle(which)}>
          {which.label}
        </button>
      }
    </div>
    <div class="segmented">
      <button
        class="icon"
        aria-label="See as the ants do"
        data-tip="See as the ants do"
        aria-pressed={settings.has_ants_eyes}
        on.click={settings.toggle_eyes()}
      >
        <Icon name={icons.eye}/>
      </button>
    </div>
  </div>
}

view Landscape() {
  <div class="row landscape muted">
    "Islands"
    <input
      type="range"
      min="0"
      max="10"
      aria-label="From islands to rivers"
      value={settings.keenness}
      on.input={settings.set_keenness(value)}
    />
    "Rivers"
  </div>
}

table pace_icon(pace: Pace) -> icons.Drawing {
  :paused  => icons.pause
  :slow    => icons.snail
  :steady  => icons.play
  :hurried => icons.fast_forward
}

view Paces() {
  <div class="segmented paces" role="group" aria-label="The ants' pace">
    for pace in Pace.all {
      <button
        class="icon"
        aria-label={pace.label}
        data-tip={pace.label}
        aria-pressed={settings.pace == pace}
        on.click={settings.set_pace(pace)}
      >
        <Icon name={pace_icon(pace)}/>
      </button>
    }
  </div>
}

view Shelf() {
  <menus.Menu class="primary">
    view label() { "Spill a jar" }
    for jar in Jar.all {
      <menus.MenuItem on.click={settings.spill(jar)}>
        <span class="swatches" aria-hidden="true">
          for k, color in jar.colors() key k {
            if k % 4 == 0 { <Swatch color={color}/> }
          }
        </span>
        {jar.label}
      </menus.MenuItem>
    }
    <hr/>
    <menus.MenuItem aria-keyshortcuts="x" on.click={play.ask_for_shake()}>
      "Shake the table"
    </menus.MenuItem>
  </menus.Menu>
}
