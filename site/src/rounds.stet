// A finished count, taken apart again so that it can be shown one purchase at a time.
import ./club { Cents, Club }
import ./season { Season }
import ./shares { Ledger, Offer, Purchase }

// `runner_up` had the next lowest fare, and `balances` is what was left after the purchase.
pub data Round { purchase: Purchase, runner_up: Offer?, balances: List<Cents> }

pub fn round(club: Club, season: Season, index: Size) -> Round? {
  purchase = try season.ledger.purchases.get(index)
  before = ledger_after(season, index)
  others = club.outings.filter(outing => outing.id != purchase.outing.id)
  offers = others.filter_map(outing => some(Offer { outing, fare: try before.fare(club, outing) }))
  Round {
    purchase,
    runner_up: offers.min_by(offer => offer.rank(club)),
    balances: ledger_after(season, index + 1).balances,
  }
}

fn ledger_after(season: Season, count: Size) -> Ledger {
  purchases = season.ledger.purchases[..count]
  balances = List.filled_by(season.ledger.balances.size, member => {
    Cents(season.share - purchases.sum(purchase => purchase.payments[member]))
  })

  Ledger { purchases, balances }
}

// How many supporters had less than the fare, and so paid all that they had.
pub fn Round.short_supporters(self, club: Club) -> Size {
  var count: Size = 0
  for i, member in club.members {
    had = @balances[i] + @purchase.payments[i]
    if member.has_ticked(@purchase.outing) and had < @purchase.fare { count += 1 }
  }

  count
}
