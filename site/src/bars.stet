// The numbers for the bars over the slider. For a large club, they lag a moment behind each change.
import ./planner
import ./sweep { Stop }

pub var stops = List<Stop>()
pub var are_stale = true

task count_stops {
  restart on planner.club, planner.spends_rest

  @are_stale = true
  var counted = List<Stop>()
  for setting in 0..=100 by sweep.step {
    if sweep.is_slow(planner.club) { await sleep(20ms) }
    counted.push(sweep.stop_at(planner.club, setting, planner.spends_rest))
  }

  @stops = counted
  @are_stale = false
}
