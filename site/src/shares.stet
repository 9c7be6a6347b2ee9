// The method of equal shares. Every member starts with the same share, and outings are bought from
// their supporters' shares, the lowest fare first, until no more can be afforded.
import ./club { Cents, Club, Outing }
import ./fares

// `payments` has an entry for each of the club's members, in the club's order.
pub data Purchase { outing: Outing, fare: Cents, payments: List<Cents> }

// The purchases are in the order that they were made, and `balances` is what each member has left.
pub data Ledger { purchases: List<Purchase>, balances: List<Cents> }

pub data Offer { outing: Outing, fare: Cents }

pub fn spend(club: Club, share: Cents) -> Ledger {
  claim result.is_sound(club, share)
  claim every turn, purchase in result.purchases {
    purchase.is_split_evenly(club, share, result.purchases[..turn])
  }

  claim every turn, purchase in result.purchases {
    purchase.is_cheapest(club, share, result.purchases[..turn])
  }

  claim if share == 0 {
    result.purchases.is_empty()
  } else {
    every outing in club.outings { not result.could_buy(club, outing) }
  }

  var ledger = Ledger { purchases: [], balances: List.filled(club.members.size, share) }

  // Empty shares don't even buy a free outing, so that the vote alone is a plain vote.
  if share == 0 { return ledger }

  loop {
    // Each purchase takes a date that was free.
    decreases club.outings.count(
      outing => ledger.purchases.all(it => it.outing.date != outing.date)
    )
    invariant ledger.is_sound(club, share)
    invariant every turn, purchase in ledger.purchases {
      purchase.is_split_evenly(club, share, ledger.purchases[..turn])
        and purchase.is_cheapest(club, share, ledger.purchases[..turn])
    }

    prove every outing in club.outings {
      ledger.purses(club, outing) == purses_after(ledger.purchases, club, share, outing)
    }

    offer = ledger.cheapest(club) else return ledger
    proof fares_follow_from_payments(ledger, club, share)
    ledger.buy(club, offer)
  }
}

// What has to be true of a ledger after every purchase.
pub spec fn Ledger.is_sound(self, club: Club, share: Cents) -> Bool {
  @balances.size == club.members.size
    and every purchase in @purchases { purchase.is_paid_by_supporters(club) }
    and every i, balance in @balances { balance + paid_by(@purchases, i) == share }
    and @balances.sum() + @purchases.sum(it => it.outing.cost) == share * club.members.size
    and every i, later in @purchases {
      every j in 0..i { @purchases[j].outing.date != later.outing.date }
    }
}

pub spec fn Purchase.is_paid_by_supporters(self, club: Club) -> Bool {
  club.outings.has(@outing)
    and club.support(@outing) > 0
    and @payments.size == club.members.size
    and @payments.sum() == @outing.cost
    and every i, member in club.members { @payments[i] == 0 or member.ticks.has(@outing.id) }
}

// Its fare is the least that covered its cost after the `earlier` purchases, and its payments are
// the even split at that fare.
pub spec fn Purchase.is_split_evenly(self, club: Club, share: Cents, earlier: [Purchase]) -> Bool {
  purses = purses_after(earlier, club, share, @outing)
  fares.is_lowest_fare(purses, @outing.cost, @fare)
    and fares.is_even_split(purses, @fare, @payments)
}

// After the `earlier` purchases, nothing could be bought at a fare that would have put it first.
pub spec fn Purchase.is_cheapest(self, club: Club, share: Cents, earlier: [Purchase]) -> Bool {
  every rival: Offer {
    if rival.is_open(club, share, earlier) {
      not rival.goes_before(Offer { outing: @outing, fare: @fare }, club)
    }
  }
}

// After the `earlier` purchases, the outing's date is free and its supporters can cover its cost at
// this fare.
pub spec fn Offer.is_open(self, club: Club, share: Cents, earlier: [Purchase]) -> Bool {
  club.outings.has(@outing)
    and club.support(@outing) > 0
    and every purchase in earlier { purchase.outing.date != @outing.date }
    and fares.capped_sum(purses_after(earlier, club, share, @outing), @fare) >= @outing.cost
}

// The lower fare goes first, then more ticks, then the earlier date, and then the first entered.
pub spec fn Offer.goes_before(self, other: Offer, club: Club) -> Bool {
  (ticks, other_ticks) = (club.support(@outing), club.support(other.outing))
  if @fare != other.fare { return @fare < other.fare }
  if ticks != other_ticks { return ticks > other_ticks }
  club.is_earlier(@outing, other.outing)
}

// What each member could put toward an outing, worked out from just the payments so far.
pub spec fn purses_after(purchases: [Purchase], club: Club, share: Cents, outing: Outing) -> [Int] {
  range_list(0, club.members.size).map(i => {
    if club.members.get(i) is some(member) and member.ticks.has(outing.id) {
      share - paid_by(purchases, i)
    } else {
      0
    }
  })
}

pub spec fn paid_by(purchases: [Purchase], member: Int) -> Int {
  purchases.sum(purchase => purchase.payments.get(member) else 0)
}

// How many of an outing's supporters ticked none of the `earlier` purchases.
pub spec fn newcomers_after(earlier: [Purchase], club: Club, outing: Outing) -> Int {
  club.members.count(
    member => member.ticks.has(outing.id)
      and every purchase in earlier { not member.ticks.has(purchase.outing.id) }
  )
}

pub spec fn Ledger.could_buy(self, club: Club, outing: Outing) -> Bool {
  club.support(outing) > 0
    and @purses(club, outing).sum() >= outing.cost
    and every purchase in @purchases { purchase.outing.date != outing.date }
}

// What each member could put toward an outing.
pub fn Ledger.purses(self, club: Club, outing: Outing) -> List<Cents> {
  require @balances.size == club.members.size
  claim result.size == club.members.size
  claim every i, member in club.members {
    result[i] == if member.ticks.has(outing.id) { @balances[i] } else { 0 }
  }

  List.filled_by(club.members.size, i => if club.members[i].has_ticked(outing) {
    @balances[i]
  } else {
    0
  })
}

// The fare at which an outing could be bought next. It's none if the outing's date is taken, if
// nobody ticked it, or if those who did can't afford it.
pub fn Ledger.fare(self, club: Club, outing: Outing) -> Cents? {
  require @balances.size == club.members.size
  claim (result is not none) == @could_buy(club, outing)
  claim if result is some(fare) {
    fares.is_lowest_fare(@purses(club, outing), outing.cost, fare)
  }

  if @purchases.any(it => it.outing.date == outing.date) or club.support(outing) == 0 {
    return none
  }

  fares.lowest_fare(@purses(club, outing), outing.cost)
}

// The fare that a ledger gives an outing is the lowest at which its offer is open.
pub proof fn fares_follow_from_payments(ledger: Ledger, club: Club, share: Cents) {
  require ledger.balances.size == club.members.size
  require every i, balance in ledger.balances { balance == share - paid_by(ledger.purchases, i) }
  claim every outing in club.outings {
    if ledger.fare(club, outing) is some(fare) {
      Offer { outing, fare }.is_open(club, share, ledger.purchases)
    }
  }

  claim every offer: Offer {
    if offer.is_open(club, share, ledger.purchases) {
      ledger.fare(club, offer.outing) is some(fare) and fare <= offer.fare
    }
  } by {
    purses = ledger.purses(club, offer.outing)
    prove purses == purses_after(ledger.purchases, club, share, offer.outing)
  }
}

// Of two outings with one fare, the one with more ticks goes first, and then the earlier one.
fn Offer.rank(self, club: Club) -> (Int, Int, Int) {
  (@fare, -club.support(@outing), @outing.date.day_number())
}

// Counting ticks is slow, so that's left until fares tie.
fn Offer.beats(self, other: Offer, club: Club) -> Bool {
  if @fare == other.fare { @rank(club) < other.rank(club) } else { @fare < other.fare }
}

// The outing to buy next. To find a round's runner-up, the replay skips its winner.
pub fn Ledger.cheapest(self, club: Club, skipped_id: Size? = none) -> Offer? {
  require @balances.size == club.members.size
  claim if result is some(best) {
    club.outings.has(best.outing)
      and skipped_id != best.outing.id
      and @fare(club, best.outing) == best.fare
  }

  claim if result is none {
    every outing in club.outings { skipped_id == outing.id or not @could_buy(club, outing) }
  }

  claim every outing in club.outings {
    if skipped_id != outing.id and @fare(club, outing) is some(fare) {
      result is some(best)
        and best.fare <= fare
        and not Offer { outing, fare }.goes_before(best, club)
    }
  }

  var cheapest: Offer? = none
  for at, outing in club.outings {
    invariant if cheapest is some(best) { club.outings[..at].has(best.outing) }
    invariant every i in 0..at {
      if skipped_id != club.outings[i].id and @fare(club, club.outings[i]) is some(fare) {
        cheapest is some(best)
          and not Offer { outing: club.outings[i], fare }.goes_before(best, club)
      }
    }

    if skipped_id == outing.id { continue }
    offer = Offer { outing, fare: @fare(club, outing) else continue }
    if cheapest is some(best) and not offer.beats(best, club) { continue }
    cheapest = offer
  }

  cheapest
}

fn Ledger.buy(edit self, club: Club, offer: Offer) {
  proved require @balances.size == club.members.size and @fare(club, offer.outing) == offer.fare

  payments = fares.split(@purses(club, offer.outing), offer.outing.cost, offer.fare)
  @balances = deducted(@balances, payments)
  @purchases.push(Purchase { outing: offer.outing, fare: offer.fare, payments })
}

fn deducted(balances: [Cents], payments: [Cents]) -> List<Cents> {
  proved require payments.size == balances.size
  proved require every i, balance in balances { payments[i] <= balance }
  claim result.size == balances.size and result.sum() == balances.sum() - payments.sum()
  claim every i, balance in balances { result[i] == balance - payments[i] }

  var left = List<Cents>()
  for i, balance in balances { left.push(balance - payments[i]) }

  left
}
