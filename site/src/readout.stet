// The figures above the table.
import ./tidiness
import ./world { World }

const most_readings = 120

data Counts { beads: Size, ants: Size, carried: Size, pinned: Size }

var counts: Counts? = none

// The latest readings of how well sorted the table is, oldest first.
var percents: List<Int> = []

pub fn clear() { @percents.clear() }

pub fn take_reading(world: World) {
  @counts = Counts {
    beads: world.book.places.size,
    ants: world.ants.size,
    carried: world.book.jaws.count(held => held is not none),
    pinned: world.pinned().size,
  }

  if @percents.size == most_readings { _ = @percents.remove(0) }
  @percents.push(tidiness.percent_sorted(world.book, world.feelers, tossed: world.count_tossed()))
}

// Takes the latest reading again, for a change that can't wait for the next.
pub fn revise(world: World) {
  if @percents.pop() is not none { take_reading(world) }
}

pub view Readout() {
  if @counts is some(counts) {
    <p class="counts muted">
      "{counts.beads.with_commas()} beads · {counts.ants.with_commas()} ants · "
      "{counts.carried.with_commas()} carried"
      if counts.pinned > 0 { " · {counts.pinned.with_commas()} pinned" }
    </p>
  }
  if @percents.last() is some(percent) {
    <div class="sorted">
      <span>"{percent}% sorted"</span>
      <svg viewBox="0 0 {most_readings} 100" preserveAspectRatio="none" aria-hidden="true">
        <polyline points={graph_points(@percents)}/>
      </svg>
    </div>
  }
}

fn graph_points(readings: [Int]) -> Text {
  List.filled_by(readings.size, k => "{k},{100 - readings[k]}").join(" ")
}
