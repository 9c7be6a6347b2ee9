// The method of equal shares. Every member starts with the same share, and outings are bought from
// their supporters' shares, the lowest fare first, until none is left to buy.
//
// Dates are shared too. An outing's newcomers are its supporters who ticked nothing booked or
// bought so far, and it's passed over while another on its date has more of them and can be
// afforded. So is a free outing with no newcomers, if another on its date has more ticks.
import ./club { Cents, Club, Member, Outing }
import ./fares

// `payments` has an entry for each of the club's members, in the club's order.
pub data Purchase { outing: Outing, fare: Cents, payments: List<Cents> }

// The purchases are in the order that they were made, and `balances` is what each member has left.
pub data Ledger { purchases: List<Purchase>, balances: List<Cents> }

pub data Offer { outing: Outing, fare: Cents }

// How an outing stands in one round. It has no fare if it can't be bought.
pub data Standing { outing: Outing, ticks: Size, newcomers: Size, fare: Cents? }

pub fn spend(club: Club, share: Cents) -> Ledger {
  claim result.is_sound(club, share)
  claim every turn, purchase in result.purchases {
    purchase.is_split_evenly(club, share, result.purchases[..turn])
  }

  claim every turn, purchase in result.purchases {
    purchase.is_cheapest(club, share, result.purchases[..turn])
  }

  claim if share == 0 { result.purchases.is_empty() } else { result.is_finished(club) }

  var ledger = Ledger { purchases: [], balances: List.filled(club.members.size, share) }

  // Empty shares don't even buy a free outing, so that the vote alone is a plain vote.
  if share == 0 { return ledger }

  loop {
    // Each purchase takes a date that was free.
    decreases club.outings.count(
      outing => ledger.purchases.all(it => it.outing.date != outing.date)
    )
    invariant ledger.is_sound(club, share)
    invariant every turn, purchase in ledger.purchases {
      purchase.is_split_evenly(club, share, ledger.purchases[..turn])
        and purchase.is_cheapest(club, share, ledger.purchases[..turn])
    }

    prove every outing in club.outings {
      ledger.purses(club, outing) == purses_after(ledger.purchases, club, share, outing)
    }

    offer = ledger.cheapest(club) else {
      prove ledger.is_finished(club) by {
        prove every outing in club.outings { ledger.is_done_with(club, outing) } by {
          waiting_ends(ledger, club, outing)
        }
      }

      return ledger
    }

    proof fares_follow_from_payments(ledger, club, share)
    ledger.buy(club, offer)
  }
}

// What has to be true of a ledger after every purchase.
pub spec fn Ledger.is_sound(self, club: Club, share: Cents) -> Bool {
  @balances.size == club.members.size
    and every purchase in @purchases { purchase.is_paid_by_supporters(club) }
    and every i, balance in @balances { balance + paid_by(@purchases, i) == share }
    and every purchase in @purchases { not club.has_booking_on(purchase.outing.date) }
    and @balances.sum() + @purchases.sum(it => it.outing.cost) == share * club.members.size
    and every i, later in @purchases {
      every j in 0..i { @purchases[j].outing.date != later.outing.date }
    }
}

// Nobody has paid more than the purchases cost.
pub proof fn payments_are_within_cost(ledger: Ledger, club: Club, share: Cents) {
  require ledger.is_sound(club, share)
  claim every balance in ledger.balances {
    0 <= share - balance <= ledger.purchases.sum(it => it.outing.cost)
  }
}

pub spec fn Purchase.is_paid_by_supporters(self, club: Club) -> Bool {
  club.outings.has(@outing)
    and club.support(@outing) > 0
    and @payments.size == club.members.size
    and @payments.sum() == @outing.cost
    and every i, member in club.members { @payments[i] == 0 or member.ticks.has(@outing.id) }
}

// Its fare is the least that covered its cost after the `earlier` purchases, and its payments are
// the even split at that fare.
pub spec fn Purchase.is_split_evenly(self, club: Club, share: Cents, earlier: [Purchase]) -> Bool {
  purses = purses_after(earlier, club, share, @outing)
  fares.is_lowest_fare(purses, @outing.cost, @fare)
    and fares.is_even_split(purses, @fare, @payments)
}

// After the `earlier` purchases it wasn't passed over, and all that would have gone before it were.
pub spec fn Purchase.is_cheapest(self, club: Club, share: Cents, earlier: [Purchase]) -> Bool {
  not is_passed_over(@outing, club, share, earlier) and every rival: Offer {
    if rival.is_open(club, share, earlier)
        and not is_passed_over(rival.outing, club, share, earlier) {
      not rival.goes_before(Offer { outing: @outing, fare: @fare }, club)
    }
  }
}

pub spec fn is_passed_over(outing: Outing, club: Club, share: Cents, earlier: [Purchase]) -> Bool {
  any rival in club.outings {
    waits_for(outing, rival, club, share, earlier) or yields_to(outing, rival, club, earlier)
  }
}

// The outing is free and has no newcomers, and the rival is on the same date and has more ticks.
pub spec fn yields_to(outing: Outing, rival: Outing, club: Club, earlier: [Purchase]) -> Bool {
  outing.cost == 0
    and newcomers_after(earlier, club, outing) == 0
    and rival.date == outing.date
    and club.support(rival) > club.support(outing)
}

// The rival is on the same date, its own supporters can afford it, and it has more newcomers.
pub spec fn waits_for(
  outing: Outing,
  rival: Outing,
  club: Club,
  share: Cents,
  earlier: [Purchase],
) -> Bool {
  rival.date == outing.date
    and purses_after(earlier, club, share, rival).sum() >= rival.cost
    and newcomers_after(earlier, club, rival) > newcomers_after(earlier, club, outing)
}

// After the `earlier` purchases, the outing's date is free and its supporters can cover its cost at
// this fare.
pub spec fn Offer.is_open(self, club: Club, share: Cents, earlier: [Purchase]) -> Bool {
  club.outings.has(@outing)
    and club.support(@outing) > 0
    and not club.has_booking_on(@outing.date)
    and every purchase in earlier { purchase.outing.date != @outing.date }
    and fares.capped_sum(purses_after(earlier, club, share, @outing), @fare) >= @outing.cost
}

// The lower fare goes first, then more ticks, then the earlier date, and then the first entered.
pub spec fn Offer.goes_before(self, other: Offer, club: Club) -> Bool {
  (ticks, other_ticks) = (club.support(@outing), club.support(other.outing))
  if @fare != other.fare { return @fare < other.fare }
  if ticks != other_ticks { return ticks > other_ticks }
  club.is_earlier(@outing, other.outing)
}

// What each member could put toward an outing, worked out from just the payments so far.
pub spec fn purses_after(purchases: [Purchase], club: Club, share: Cents, outing: Outing) -> [Int] {
  range_list(0, club.members.size).map(i => {
    if club.members.get(i) is some(member) and member.ticks.has(outing.id) {
      share - paid_by(purchases, i)
    } else {
      0
    }
  })
}

pub spec fn paid_by(purchases: [Purchase], member: Int) -> Int {
  purchases.sum(purchase => purchase.payments.get(member) else 0)
}

pub spec fn newcomers_after(earlier: [Purchase], club: Club, outing: Outing) -> Int {
  club.members.count(member => is_newcomer(member, earlier, club, outing))
}

pub spec fn is_newcomer(member: Member, earlier: [Purchase], club: Club, outing: Outing) -> Bool {
  member.ticks.has(outing.id)
    and not club.has_booking_for(member)
    and every purchase in earlier { not member.ticks.has(purchase.outing.id) }
}

pub spec fn Ledger.could_buy(self, club: Club, outing: Outing) -> Bool {
  club.support(outing) > 0
    and @purses(club, outing).sum() >= outing.cost
    and not club.has_booking_on(outing.date)
    and every purchase in @purchases { purchase.outing.date != outing.date }
}

pub spec fn Ledger.passes_over(self, club: Club, outing: Outing) -> Bool {
  any rival in club.outings {
    yields_to(outing, rival, club, @purchases)
      or (rival.date == outing.date
        and @purses(club, rival).sum() >= rival.cost
        and newcomers_after(@purchases, club, rival) > newcomers_after(@purchases, club, outing))
  }
}

// All that could still be bought is free outings that are left to the vote.
pub spec fn Ledger.is_finished(self, club: Club) -> Bool {
  every outing in club.outings { @is_done_with(club, outing) }
}

pub spec fn Ledger.is_done_with(self, club: Club, outing: Outing) -> Bool {
  not @could_buy(club, outing)
    or any rival in club.outings { yields_to(outing, rival, club, @purchases) }
}

// What each member could put toward an outing.
pub fn purses_from(balances: [Cents], club: Club, outing: Outing) -> List<Cents> {
  require balances.size == club.members.size
  claim result.size == club.members.size
  claim every i, member in club.members {
    result[i] == if member.ticks.has(outing.id) { balances[i] } else { 0 }
  }

  List.filled_by(club.members.size, i => if club.members[i].has_ticked(outing) {
    balances[i]
  } else {
    0
  })
}

pub fn Ledger.purses(self, club: Club, outing: Outing) -> List<Cents> {
  require @balances.size == club.members.size

  purses_from(@balances, club, outing)
}

// The fare at which an outing could be bought next. It's none if the outing's date is taken, if
// nobody ticked it, or if those who did can't afford it. The count gets its fares from `standings`,
// which is proved to agree.
pub fn Ledger.fare(self, club: Club, outing: Outing) -> Cents? {
  require @balances.size == club.members.size
  claim (result is not none) == @could_buy(club, outing)
  claim if result is some(fare) {
    fares.is_lowest_fare(@purses(club, outing), outing.cost, fare)
  }

  if @is_date_taken(club, outing) or club.support(outing) == 0 { return none }
  fares.lowest_fare(@purses(club, outing), outing.cost)
}

fn Ledger.is_date_taken(self, club: Club, outing: Outing) -> Bool {
  club.has_booking_on(outing.date) or @purchases.any(it => it.outing.date == outing.date)
}

// The fare that a ledger gives an outing is the lowest at which its offer is open.
pub proof fn fares_follow_from_payments(ledger: Ledger, club: Club, share: Cents) {
  require ledger.balances.size == club.members.size
  require every i, balance in ledger.balances { balance == share - paid_by(ledger.purchases, i) }
  claim every outing in club.outings {
    if ledger.fare(club, outing) is some(fare) {
      Offer { outing, fare }.is_open(club, share, ledger.purchases)
    }
  }

  claim every outing in club.outings {
    ledger.passes_over(club, outing) == is_passed_over(outing, club, share, ledger.purchases)
  }

  claim every offer: Offer {
    if offer.is_open(club, share, ledger.purchases) {
      ledger.fare(club, offer.outing) is some(fare) and fare <= offer.fare
    }
  } by {
    purses = ledger.purses(club, offer.outing)
    prove purses == purses_after(ledger.purchases, club, share, offer.outing)
  }
}

// Outings can't all wait for each other, since each waits for one with more newcomers.
proof fn waiting_ends(ledger: Ledger, club: Club, outing: Outing) {
  require ledger.balances.size == club.members.size and club.outings.has(outing)
  claim if not ledger.is_done_with(club, outing) {
    any other in club.outings {
      ledger.could_buy(club, other) and not ledger.passes_over(club, other)
    }
  }

  decreases club.members.size - newcomers_after(ledger.purchases, club, outing)

  if club.outings.first_where(
    rival => rival.date == outing.date
      and ledger.purses(club, rival).sum() >= rival.cost
      and newcomers_after(ledger.purchases, club, rival)
        > newcomers_after(ledger.purchases, club, outing)
  ) is some(rival) {
    prove club.support(rival) > 0
    waiting_ends(ledger, club, rival)
  }
}

// The outings whose dates are still free, in the club's order.
pub fn Ledger.standings(self, club: Club) -> List<Standing> {
  require @balances.size == club.members.size
  claim every standing in result { standing.is_true_of(self, club) }
  claim every outing in club.outings {
    (any standing in result { standing.outing == outing })
      == (not club.has_booking_on(outing.date)
        and every purchase in @purchases { purchase.outing.date != outing.date })
  }

  claim every i, later in result {
    every j in 0..=i {
      not appears_before(club.outings, later.outing, result[j].outing)
    }
  }

  booked = club.booked()
  is_new: List<Bool> = club.members.map(member => {
    booked.all(it => not member.has_ticked(it))
      and @purchases.all(it => not member.has_ticked(it.outing))
  })

  var standings = List<Standing>()
  for at, outing in club.outings {
    invariant every standing in standings {
      standing.is_true_of(self, club) and club.outings[..at].has(standing.outing)
    }

    invariant every i, later in standings {
      every j in 0..=i {
        not appears_before(club.outings, later.outing, standings[j].outing)
      }
    }

    if @is_date_taken(club, outing) { continue }

    // Looking up ticks is the slow part of a count, so one pass gathers all that needs them.
    var ticks: Size = 0, newcomers: Size = 0, purses = List.filled(club.members.size, Cents(0))
    for i, member in club.members {
      invariant ticks == club.members[..i].count(it => it.ticks.has(outing.id))
      invariant newcomers
        == club.members[..i].count(it => is_newcomer(it, @purchases, club, outing))
      invariant newcomers <= ticks
      invariant purses.size == club.members.size and every j, purse in purses {
        purse == if j < i and club.members[j].ticks.has(outing.id) { @balances[j] } else { 0 }
      }

      if not member.has_ticked(outing) { continue }
      ticks += 1
      if is_new[i] { newcomers += 1 }
      purses[i] = @balances[i]
    }

    prove purses == @purses(club, outing)
    fare = if ticks == 0 { none } else { fares.lowest_fare(purses, outing.cost) }
    standings.push(Standing { outing, ticks, newcomers, fare })
  }

  standings
}

pub spec fn Standing.is_true_of(self, ledger: Ledger, club: Club) -> Bool {
  club.outings.has(@outing)
    and @ticks == club.support(@outing)
    and @newcomers == newcomers_after(ledger.purchases, club, @outing)
    and @newcomers <= @ticks
    and @fare == ledger.fare(club, @outing)
}

pub fn Standing.waits_for(self, rival: Standing) -> Bool {
  rival.outing.date == @outing.date and rival.fare is not none and rival.newcomers > @newcomers
}

pub fn Standing.yields_to(self, rival: Standing) -> Bool {
  @outing.cost == 0
    and @newcomers == 0
    and rival.outing.date == @outing.date
    and rival.ticks > @ticks
}

pub fn Standing.is_passed_over(self, rivals: [Standing]) -> Bool {
  rivals.any(it => @waits_for(it) or @yields_to(it))
}

// The outing to buy next. To find a round's runner-up, the replay skips its winner.
pub fn Ledger.cheapest(self, club: Club, skipped_id: Size? = none) -> Offer? {
  require @balances.size == club.members.size
  claim if result is some(best) {
    club.outings.has(best.outing)
      and skipped_id != best.outing.id
      and @fare(club, best.outing) == best.fare
      and not @passes_over(club, best.outing)
  }

  claim if result is none {
    every outing in club.outings {
      skipped_id == outing.id or not @could_buy(club, outing) or @passes_over(club, outing)
    }
  }

  claim every outing in club.outings {
    if skipped_id != outing.id
        and @fare(club, outing) is some(fare)
        and not @passes_over(club, outing) {
      result is some(best)
        and best.fare <= fare
        and not Offer { outing, fare }.goes_before(best, club)
    }
  }

  standings = @standings(club)
  var cheapest: Offer? = none, its_ticks: Size = 0
  for at, standing in standings {
    invariant if cheapest is some(best) {
      its_ticks == club.support(best.outing)
        and any i in 0..at { standings[i].outing == best.outing }
    }

    invariant every i in 0..at {
      if skipped_id != standings[i].outing.id
          and standings[i].fare is some(fare)
          and not standings[i].is_passed_over(standings) {
        cheapest is some(best)
          and not Offer { outing: standings[i].outing, fare }.goes_before(best, club)
      }
    }

    if skipped_id == standing.outing.id or standing.is_passed_over(standings) { continue }
    offer = Offer { outing: standing.outing, fare: standing.fare else continue }
    if cheapest is some(best) and offer.rank(standing.ticks) >= best.rank(its_ticks) { continue }
    (cheapest, its_ticks) = (offer, standing.ticks)
  }

  cheapest
}

// Of two outings with one fare, the one with more ticks goes first, and then the earlier one.
fn Offer.rank(self, ticks: Size) -> (Int, Int, Int) { (@fare, -ticks, @outing.date.day_number()) }

fn Ledger.buy(edit self, club: Club, offer: Offer) {
  proved require @balances.size == club.members.size and @fare(club, offer.outing) == offer.fare

  payments = fares.split(@purses(club, offer.outing), offer.outing.cost, offer.fare)
  @balances = deducted(@balances, payments)
  @purchases.push(Purchase { outing: offer.outing, fare: offer.fare, payments })
}

pub fn deducted(balances: [Cents], payments: [Cents]) -> List<Cents> {
  proved require payments.size == balances.size
  proved require every i, balance in balances { payments[i] <= balance }
  claim result.size == balances.size and result.sum() == balances.sum() - payments.sum()
  claim every i, balance in balances { result[i] == balance - payments[i] }

  var left = List<Cents>()
  for i, balance in balances { left.push(balance - payments[i]) }

  left
}
