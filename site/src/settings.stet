// What the viewer has chosen.
import ./beads { Senses }
import ./feelers { Keenness }
import ./hand { Tool }
import ./jars { Jar }

pub table Trait | label: Str {
  hue           | "Hue"
  size          | "Size"
  shine         | "Shine"
}

pub table Pace | label: Str | times: F32 {
  paused       | "Pause"    | 0.0
  slow         | "Slow"     | 0.25
  steady       | "Play"     | 1.0
  hurried      | "Hurry"    | 6.0
}

pub var tool = Tool.stir
pub var senses = Senses { hue: true }
pub var keenness: Keenness = feelers.usual_keenness
pub var has_ants_eyes = false
pub var pace = Pace.steady
pub var jar = Jar.rainbow

// The world starts over whenever this changes.
pub var spill_count = 0

pub fn is_noticed(which: Trait) -> Bool {
  match which {
    :hue => @senses.hue
    :size => @senses.size
    :shine => @senses.shine
  }
}

pub fn toggle(which: Trait) {
  match which {
    :hue => @senses.hue = not @senses.hue
    :size => @senses.size = not @senses.size
    :shine => @senses.shine = not @senses.shine
  }
}

pub fn toggle_eyes() { @has_ants_eyes = not @has_ants_eyes }

pub fn pick_up(chosen: Tool) { @tool = chosen }

pub fn set_keenness(chosen: Keenness) { @keenness = chosen }

pub fn set_pace(chosen: Pace) { @pace = chosen }

pub fn spill(chosen: Jar) {
  @jar = chosen
  @spill_count += 1
}
