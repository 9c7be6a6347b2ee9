// The plain popularity vote. It goes down the outings from the most ticked, and takes each one that
// has a free date and fits in what's left of its pot.
import ./club { Cents, Club, Outing }

// Of two outings with as many ticks, the cheaper goes first, and then the earlier one.
pub fn ranking(club: Club) -> List<Outing> {
  claim is_permutation(result, club.outings)

  club.outings.sorted_by(outing => (-club.support(outing), outing.cost, outing.date))
}

// `booked` has the outings that are already chosen, whose dates the vote can't use.
pub fn elect(club: Club, pot: Cents, booked: [Outing]) -> List<Outing> {
  claim result.sum(outing => outing.cost) <= pot
  claim every outing in result { club.outings.has(outing) and club.support(outing) > 0 }
  claim every outing in result {
    every other in booked { other.date != outing.date }
  }

  claim every i, later in result {
    every j in 0..i { result[j].date != later.date }
  }

  var elected = List<Outing>(), left = pot
  for outing in ranking(club) {
    if club.support(outing) == 0 or outing.cost > left { continue }
    if booked.any(it => it.date == outing.date) { continue }
    if elected.any(it => it.date == outing.date) { continue }
    elected.push(outing)
    left -= outing.cost
  }

  elected
}
