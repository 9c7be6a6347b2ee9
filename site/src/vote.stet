// The plain popularity vote. It goes down the outings from the most ticked, and takes each one that
// has a free date and fits in what's left of its pot.
import ./club { Cents, Club, Outing }

// Of two outings with as many ticks, the cheaper goes first, and then the earlier one.
fn ranking(club: Club) -> List<Outing> {
  claim is_permutation(result, club.outings)
  claim every outing in club.outings { result.has(outing) }
  claim every i, later in result {
    every j in 0..=i { not outpolls(later, result[j], club) }
  }

  club.outings.sorted_by(outing => (-club.support(outing), outing.cost, outing.date))
}

// `taken` has the outings that are already chosen, whose dates the vote can't use.
pub fn elect(club: Club, pot: Cents, taken: [Outing]) -> List<Outing> {
  claim result.sum(outing => outing.cost) <= pot
  claim every outing in result { club.outings.has(outing) and club.support(outing) > 0 }
  claim every outing in result {
    every other in taken { other.date != outing.date }
  }

  claim every i, later in result {
    every j in 0..i { result[j].date != later.date }
  }

  // It passes over nothing that it could still have.
  claim every outing in club.outings {
    is_settled(outing, club, pot - result.sum(it => it.cost), taken, result)
  }

  claim every turn, outing in result { is_favorite(outing, club, pot, taken, result[..turn]) }

  var elected = List<Outing>(), left = pot
  ranked = ranking(club)
  for at, outing in ranked {
    invariant left == pot - elected.sum(it => it.cost)
    invariant every i in 0..at { is_settled(ranked[i], club, left, taken, elected) }
    invariant every turn, winner in elected {
      is_favorite(winner, club, pot, taken, elected[..turn])
    }

    if club.support(outing) == 0 or outing.cost > left { continue }
    if taken.any(it => it.date == outing.date) { continue }
    if elected.any(it => it.date == outing.date) { continue }
    elected.push(outing)
    left -= outing.cost
  }

  elected
}

// After electing the `earlier` outings, the vote couldn't have had any that outpolls this one.
pub spec fn is_favorite(
  outing: Outing,
  club: Club,
  pot: Cents,
  taken: [Outing],
  earlier: [Outing],
) -> Bool {
  left = pot - earlier.sum(it => it.cost)
  every rival in club.outings {
    if outpolls(rival, outing, club) { is_settled(rival, club, left, taken, earlier) }
  }
}

// More ticks go first, then the lower cost, then the earlier date, and then the first entered.
pub spec fn outpolls(outing: Outing, other: Outing, club: Club) -> Bool {
  (ticks, other_ticks) = (club.support(outing), club.support(other))
  if ticks != other_ticks { return ticks > other_ticks }
  if outing.cost != other.cost { return outing.cost < other.cost }
  club.is_earlier(outing, other)
}

// The vote can't take this outing: nobody ticked it, it costs more than is left, or its date has
// gone.
pub spec fn is_settled(
  outing: Outing,
  club: Club,
  left: Int,
  taken: [Outing],
  elected: [Outing],
) -> Bool {
  club.support(outing) == 0
    or outing.cost > left
    or (any other in taken { other.date == outing.date })
    or (any other in elected { other.date == outing.date })
}
