// Why an outing is in the season, or isn't.
import ./club { Cents, Club, Outing }
import ./season { Season }

pub type Outcome =
  | bought(fare: Cents)
  | elected
  | unticked
  | clashes(rival: Outing)
  | too_dear(in_shares: Int, in_pot: Int)  // What its supporters and the vote each have left.

pub fn of(outing: Outing, club: Club, season: Season) -> Outcome {
  if season.purchase(outing) is some(purchase) { return :bought(purchase.fare) }
  if season.elected.has(outing) { return :elected }
  if club.support(outing) == 0 { return :unticked }
  if season.outings.first_where(it => it.date == outing.date) is some(rival) {
    return :clashes(rival)
  }

  :too_dear(season.ledger.purses(club, outing).sum(), season.pot - season.spent_by_vote())
}

pub fn Outcome.is_chosen(self) -> Bool { self is :bought(_) | :elected }
