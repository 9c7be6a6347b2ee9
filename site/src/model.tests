// Compares `season.plan` with a slow count that passes a hat round a cent at a time.
import ./club { Club, Member, Outing }
import ./fixtures
import ./season { Percent }

// With few dates and small sums, clashes, ties and empty shares are common.
type Day = Int where 1 <= it <= 5
type Cost = Int where 0 <= it <= 40
type Budget = Int where 0 <= it <= 150

fn small_club(budget: Budget, outings: [(Day, Cost)], ballots: [u8]) -> Club {
  Club {
    name: "Generated",
    budget,
    outings: List.filled_by(min(outings.size, 8), id => {
      fixtures.outing(id, "Outing {id}", outings[id].0, outings[id].1)
    }),
    members: List.filled_by(min(ballots.size, 9), id => {
      ticks = List.filled_by(8, bit => Size(bit)).filter(bit => (ballots[id] >> bit) & 1 == 1)
      fixtures.member(id, "Member {id}", ticks)
    }),
  }
}

fn votes(club: Club, outing: Outing) -> Int { club.members.count(it => it.ticks.has(outing.id)) }

// The hat goes round the supporters from the last to the first, until it holds the cost.
fn pass_hat(club: Club, balances: [Int], outing: Outing) -> List<Int>? {
  var given = List.filled(balances.size, 0)
  for _ in 0..outing.cost {
    for i, member in reverse club.members {
      is_willing = member.ticks.has(outing.id) and given[i] < balances[i]
      if is_willing and given.sum() < outing.cost { given[i] += 1 }
    }
  }

  if given.sum() == outing.cost { given } else { none }
}

fn still_open(club: Club, chosen: [Outing]) -> List<Outing> {
  club.outings.filter(it => votes(club, it) > 0 and chosen.all(other => other.date != it.date))
}

// Returns the chosen outings, and what each member has left.
fn slow_count(club: Club, percent: Percent) -> (List<Outing>, List<Int>) {
  in_shares = club.budget * percent / 100
  var balances: List<Int> = club.members.map(_ => in_shares / club.members.size)
  var chosen = List<Outing>()
  while in_shares >= club.members.size {
    hats = still_open(club, chosen).filter_map(it => some((it, try pass_hat(club, balances, it))))
    (outing, given) =
      hats.min_by(((it, hat)) => (hat.max() else 0, -votes(club, it), it.date)) else break
    for i, cents in given { balances[i] -= cents }
    chosen.push(outing)
  }

  var pot = club.budget - in_shares
  loop {
    fitting = still_open(club, chosen).filter(it => it.cost <= pot)
    outing = fitting.min_by(it => (-votes(club, it), it.cost, it.date)) else break
    pot -= outing.cost
    chosen.push(outing)
  }

  (chosen, balances)
}

test "a season matches the slow count" (
  budget: Budget,
  outings: List<(Day, Cost)>,
  ballots: List<u8>,
  percent: Percent,
) {
  generated = small_club(budget, outings, ballots)
  planned = season.plan(generated, percent)
  (chosen, balances) = slow_count(generated, percent)
  expect planned.outings == chosen
  expect planned.ledger.balances.map(it => Int(it)) == balances
}
