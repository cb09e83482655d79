// The page. play.stet runs the world that it shows.
import widgets/tooltips
import ./following
import ./keys
import ./play
import ./readout { Readout }
import ./tabletop { Tabletop }
import ./toolbar { Toolbar }

view Page() {
  <main class="dark" on.keydown={keys.press(event)}>
    <header class="top">
      <h1>"The Bead Sorters"</h1>
      <Readout/>
      <keys.Help/>
    </header>
    <Tabletop><Caption/></Tabletop>
    <Toolbar/>
    <tooltips.Tooltips/>
  </main>
}

view Caption() {
  if play.has_gpu == false {
    <p class="caption">"This page needs WebGPU."</p>
  } else if following.ant is not none {
    <following.Card/>
  } else if tabletop.hint is some(hint) {
    <p class="caption">{hint}</p>
  }
}
