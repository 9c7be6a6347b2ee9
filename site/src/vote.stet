// The plain popularity vote. It goes down the outings from the most ticked, and takes each one that
// has a free date and fits in what's left of its pot.
import ./club { Cents, Club, Outing }

// Of two outings with as many ticks, the cheaper goes first, and then the earlier one.
fn ranking(club: Club) -> List<Outing> {
  claim is_permutation(result, club.outings)
  claim every outing in club.outings { result.has(outing) }

  club.outings.sorted_by(outing => (-club.support(outing), outing.cost, outing.date))
}

// `booked` has the outings that are already chosen, whose dates the vote can't use.
pub fn elect(club: Club, pot: Cents, booked: [Outing]) -> List<Outing> {
  claim result.sum(outing => outing.cost) <= pot
  claim every outing in result { club.outings.has(outing) and club.support(outing) > 0 }
  claim every outing in result {
    every other in booked { other.date != outing.date }
  }

  claim every i, later in result {
    every j in 0..i { result[j].date != later.date }
  }

  // It passes over nothing that it could still have.
  claim every outing in club.outings {
    is_settled(outing, club, pot - result.sum(it => it.cost), booked, result)
  }

  var elected = List<Outing>(), left = pot
  ranked = ranking(club)
  for at, outing in ranked {
    invariant left == pot - elected.sum(it => it.cost)
    invariant every i in 0..at { is_settled(ranked[i], club, left, booked, elected) }

    if club.support(outing) == 0 or outing.cost > left { continue }
    if booked.any(it => it.date == outing.date) { continue }
    if elected.any(it => it.date == outing.date) { continue }
    elected.push(outing)
    left -= outing.cost
  }

  elected
}

pub spec fn is_settled(
  outing: Outing,
  club: Club,
  left: Int,
  booked: [Outing],
  elected: [Outing],
) -> Bool {
  club.support(outing) == 0
    or outing.cost > left
    or (any other in booked { other.date == outing.date })
    or (any other in elected { other.date == outing.date })
}
