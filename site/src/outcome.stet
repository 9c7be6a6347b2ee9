// Why an outing is in the season, or isn't.
import ./club { Cents, Club, Outing }
import ./season { Percent, Season, plan }
import ./shares

pub type Outcome =
  | booked
  | bought(fare: Cents)
  | elected
  | topped_up(top_up: Cents, fare: Cents)
  | unticked
  | clashes(rival: Outing)
  | too_dear(supporters_hold: Int, left_in_pot: Int)
  | over_budget(unspent: Int)  // Too dear even for a top-up.

pub fn of(outing: Outing, club: Club, season: Season) -> Outcome {
  if outing.is_booked { return :booked }
  if season.top_up_round(outing) is some(round) {
    return :topped_up(round.top_up, round.purchase.fare)
  }

  if season.purchase(outing) is some(purchase) { return :bought(purchase.fare) }
  if season.elected.has(outing) { return :elected }
  if club.support(outing) == 0 { return :unticked }
  if season.outings.first_where(it => it.date == outing.date) is some(rival) {
    return :clashes(rival)
  }

  if season.spends_rest { return :over_budget(season.unspent(club)) }
  :too_dear(season.ledger.purses(club, outing).sum(), season.pot - season.spent_by_vote())
}

pub fn Outcome.is_chosen(self) -> Bool {
  self is :booked | :bought(_) | :elected | :topped_up(_, _)
}

// The reason that's given for an outing is true of the count.
pub proof fn reason_is_true(
  club: Club,
  percent: Percent,
  season: Season,
  outing: Outing,
  reason: Outcome,
) {
  require identical(season, plan(club, percent, season.spends_rest)) and club.outings.has(outing)
  require reason == of(outing, club, season)
  claim reason.is_chosen() == season.outings.has(outing)
  claim (reason is :booked) == outing.is_booked
  claim match reason {
    :booked => season.booked.has(outing) and season.purchase(outing) is none
    :bought(fare) => any purchase in season.ledger.purchases {
      purchase.outing == outing and purchase.fare == fare
    }
    :elected => season.elected.has(outing) and not season.bought().has(outing)
    :topped_up(top_up, fare) => any round in season.top_up_rounds {
      round.purchase.outing == outing and round.top_up == top_up and round.purchase.fare == fare
    }
    :unticked => every member in club.members { not member.ticks.has(outing.id) }
    :clashes(rival) => club.support(outing) > 0
      and season.outings.has(rival)
      and rival != outing
      and rival.date == outing.date
    :too_dear(supporters_hold, left_in_pot) => not season.spends_rest
      and club.support(outing) > 0
      and every chosen in season.outings { chosen.date != outing.date }
      and supporters_hold
        == shares.purses_after(season.ledger.purchases, club, season.share, outing).sum()
      and left_in_pot == season.pot - season.elected.sum(it => it.cost)
      and max(supporters_hold, left_in_pot) < outing.cost
    :over_budget(unspent) => season.spends_rest
      and club.support(outing) > 0
      and every chosen in season.outings { chosen.date != outing.date }
      and unspent == club.budget - season.outings.sum(it => it.cost)
      and unspent < outing.cost
  }
}

// A receipt shows the outing's own purchase, and there's no other that it could show.
pub proof fn receipt_is_found(club: Club, percent: Percent, season: Season, outing: Outing) {
  require identical(season, plan(club, percent, season.spends_rest)) and club.outings.has(outing)
  claim (season.purchase(outing) is not none)
    == (season.bought().has(outing)
      or any round in season.top_up_rounds { round.purchase.outing == outing })
  claim every round in season.top_up_rounds {
    if round.purchase.outing == outing { season.purchase(outing) == round.purchase }
  }

  claim every purchase in season.ledger.purchases {
    if purchase.outing == outing { season.purchase(outing) == purchase }
  }
}
