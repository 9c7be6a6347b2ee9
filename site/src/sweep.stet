// How many members each position of the slider would leave with nothing.
import ./club { Club }
import ./season { Percent, plan }

pub const step = 5

pub data Stop { key percent: Percent, left_out: Size }

pub fn stop_at(club: Club, percent: Percent, spends_rest: Bool) -> Stop {
  claim result.percent == percent
  claim if plan(club, percent, spends_rest) returns season {
    result.left_out == club.members.count(member => every outing in season.outings {
      not member.ticks.has(outing.id)
    })
  }

  Stop { percent, left_out: plan(club, percent, spends_rest).left_out(club).size }
}

// Whether counting every stop at once would hold up the page for long enough to notice.
pub fn is_slow(club: Club) -> Bool { club.members.size * club.outings.size > 1000 }

// The stop that leaves the fewest out. Of several, it's the one that's nearest to `from`.
pub fn best(stops: [Stop], from: Percent) -> Stop? {
  claim if result is some(found) {
    stops.has(found) and every stop in stops { found.left_out <= stop.left_out }
  } else {
    stops.is_empty()
  }

  stops.min_by(stop => (stop.left_out, (stop.percent - from).abs()))
}
