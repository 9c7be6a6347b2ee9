// How many members each position of the slider would leave with nothing.
import ./club { Club }
import ./season { Percent, plan }

pub const step = 5

pub data Stop { key percent: Percent, left_out: Size }

pub fn stops(club: Club) -> List<Stop> {
  List.filled_by(100 / step + 1, i => {
    Stop { percent: i * step, left_out: plan(club, i * step).left_out(club).size }
  })
}

// The stop that leaves the fewest out. Of several, it's the one that's nearest to `from`.
pub fn best(stops: [Stop], from: Percent) -> Stop? {
  stops.min_by(stop => (stop.left_out, (stop.percent - from).abs()))
}
