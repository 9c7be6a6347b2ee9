// A finished count, taken apart again so that it can be shown one purchase at a time.
import ./club { Cents, Club }
import ./season { Percent, Season, plan }
import ./shares { Ledger, Offer, Purchase }

// `runner_up` had the next lowest fare, and `balances` is what was left after the purchase.
pub data Round { purchase: Purchase, runner_up: Offer?, balances: List<Cents> }

pub fn round(club: Club, season: Season, index: Size) -> Round? {
  purchase = try season.ledger.purchases.get(index)
  Round {
    purchase,
    runner_up: ledger_after(season, index).cheapest(club, skipped_id: purchase.outing.id),
    balances: ledger_after(season, index + 1).balances,
  }
}

fn ledger_after(season: Season, count: Size) -> Ledger {
  require count <= season.ledger.purchases.size
  claim result.purchases == season.ledger.purchases[..count]
  claim result.balances.size == season.ledger.balances.size
  claim every i, balance in result.balances {
    balance == season.share - shares.paid_by(result.purchases, i)
  }

  purchases = season.ledger.purchases[..count]
  balances = List.filled_by(season.ledger.balances.size, member => {
    Cents(season.share - purchases.sum(purchase => purchase.payments[member]))
  })

  Ledger { purchases, balances }
}

// How many supporters had less than the fare, and so paid all that they had.
pub fn Round.short_supporters(self, club: Club) -> Size {
  require @balances.size == club.members.size and @purchase.payments.size == club.members.size
  claim result == range_list(0, club.members.size).count(i => {
    club.members[i].ticks.has(@purchase.outing.id)
      and @balances[i] + @purchase.payments[i] < @purchase.fare
  })

  var count: Size = 0
  for i, member in club.members {
    had = @balances[i] + @purchase.payments[i]
    if member.has_ticked(@purchase.outing) and had < @purchase.fare { count += 1 }
  }

  count
}

// The replay has a round for each purchase, in order, and each shows the count as it then stood.
pub proof fn replay_is_true(
  club: Club,
  percent: Percent,
  season: Season,
  index: Size,
  shown: Round?,
) {
  require identical(season, plan(club, percent)) and shown == round(club, season, index)

  spec purchases = season.ledger.purchases
  claim (shown is not none) == (index < purchases.size)
  claim if shown is some(it) {
    it.purchase == purchases[index]
      and it.balances.size == club.members.size
      and every i, balance in it.balances {
        balance == season.share - shares.paid_by(purchases[..index + 1], i)
      }
  }

  // The runner-up could have been bought at its fare, and is the first of those that weren't passed
  // over.
  claim if shown is some(it) and it.runner_up is some(next) {
    next.outing != it.purchase.outing
      and next.is_open(club, season.share, purchases[..index])
      and not shares.is_passed_over(next.outing, club, season.share, purchases[..index])
  }

  claim every rival: Offer {
    if shown is some(it)
        and rival.outing != it.purchase.outing
        and rival.is_open(club, season.share, purchases[..index])
        and not shares.is_passed_over(rival.outing, club, season.share, purchases[..index]) {
      it.runner_up is some(next) and not rival.goes_before(next, club)
    }
  }

  if index < purchases.size {
    shares.fares_follow_from_payments(ledger_after(season, index), club, season.share)
  }
}
