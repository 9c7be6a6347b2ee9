// A finished count, taken apart again so that it can be shown one purchase at a time.
import ./club { Cents, Club, Outing }
import ./season { Percent, Season, plan }
import ./shares { Ledger, Offer, Purchase, Standing }
import ./top_ups { TopUpRound }

// A round's place among the shares' purchases, or among the top-up rounds.
pub type Turn = shares(at: Size) | top_ups(at: Size)

// `balances` is what was left after the purchase.
pub data Round { purchase: Purchase, balances: List<Cents>, choice: Choice }

// Why a round bought what it did.
pub type Choice = cheapest(Rivals) | topped_up(newcomers: Size, top_up: Cents, unspent: Cents)

// What else the shares could have afforded. `runner_up` had the next lowest fare of those that
// weren't passed over.
pub data Rivals { passed_over: List<PassedOver>, runner_up: Offer? }

// An outing that could have been afforded, but gave way to a rival on its date.
pub data PassedOver { offer: Offer, rival: Outing, reason: Reason }
pub type Reason = waited(newcomers: Size, rival_newcomers: Size) | left_to_vote

// Every round, in order. A round's index is its place here, so the top-up rounds are numbered on
// from the shares' purchases.
pub fn turns(season: Season) -> List<Turn> {
  List.filled_by(season.ledger.purchases.size, at => Turn.shares(at))
    + List.filled_by(season.top_up_rounds.size, at => Turn.top_ups(at))
}

pub fn round(club: Club, season: Season, index: Size) -> Round? {
  match try turns(season).get(index) {
    :shares(at) => round_of_shares(club, season, at)
    :top_ups(at) => round_of_top_ups(season.top_up_rounds[at])
  }
}

fn round_of_shares(club: Club, season: Season, at: Size) -> Round {
  (purchase, before) = (season.ledger.purchases[at], ledger_after(season, at))
  rivals = Rivals {
    passed_over: passed_over_by(before, club),
    runner_up: before.cheapest(club, skipped_id: purchase.outing.id),
  }

  Round { purchase, balances: ledger_after(season, at + 1).balances, choice: :cheapest(rivals) }
}

fn round_of_top_ups(counted: TopUpRound) -> Round {
  choice = Choice.topped_up(counted.newcomers, counted.top_up, counted.unspent)
  Round { purchase: counted.purchase, balances: counted.balances, choice }
}

fn passed_over_by(ledger: Ledger, club: Club) -> List<PassedOver> {
  standings = ledger.standings(club)
  standings.filter_map(standing => why_passed_over(standing, standings))
}

// If both reasons hold, this gives the one that lasts.
fn why_passed_over(standing: Standing, rivals: [Standing]) -> PassedOver? {
  offer = Offer { outing: standing.outing, fare: try standing.fare }
  if rivals.first_where(it => standing.yields_to(it)) is some(rival) {
    return PassedOver { offer, rival: rival.outing, reason: :left_to_vote }
  }

  rival = try rivals.first_where(it => standing.waits_for(it))
  PassedOver { offer, rival: rival.outing, reason: :waited(standing.newcomers, rival.newcomers) }
}

// Those that were passed over at a fare below this one, the cheapest first.
pub fn Rivals.passed_over_below(self, fare: Cents) -> List<PassedOver> {
  claim is_permutation(result, @passed_over.filter(it => it.offer.fare < fare))

  @passed_over
    .filter(it => it.offer.fare < fare)
    .sorted_by(it => (it.offer.fare, it.offer.outing.date))
}

fn ledger_after(season: Season, count: Size) -> Ledger {
  require count <= season.ledger.purchases.size
  claim result.purchases == season.ledger.purchases[..count]
  claim result.balances.size == season.ledger.balances.size
  claim every i, balance in result.balances {
    balance == season.share - shares.paid_by(result.purchases, i)
  }

  purchases = season.ledger.purchases[..count]
  balances = List.filled_by(season.ledger.balances.size, member => {
    Cents(season.share - purchases.sum(purchase => purchase.payments[member]))
  })

  Ledger { purchases, balances }
}

// How many supporters had less than the fare, and so paid all that they had.
pub fn Round.short_supporters(self, club: Club) -> Size {
  require @balances.size == club.members.size and @purchase.payments.size == club.members.size
  claim result == range_list(0, club.members.size).count(i => {
    club.members[i].ticks.has(@purchase.outing.id)
      and @balances[i] + @purchase.payments[i] < @purchase.fare
  })

  var count: Size = 0
  for i, member in club.members {
    had = @balances[i] + @purchase.payments[i]
    if member.has_ticked(@purchase.outing) and had < @purchase.fare { count += 1 }
  }

  count
}

// The replay has a round for each purchase, in order, and each shows the count as it then stood.
pub proof fn replay_is_true(
  club: Club,
  percent: Percent,
  season: Season,
  index: Size,
  shown: Round?,
) {
  require identical(season, plan(club, percent, season.spends_rest))
    and shown == round(club, season, index)

  spec purchases = season.ledger.purchases
  claim (shown is not none) == (index < purchases.size + season.top_up_rounds.size)
  claim if shown is some(it) and index >= purchases.size {
    counted = season.top_up_rounds[index - purchases.size]
    it.choice == :topped_up(counted.newcomers, counted.top_up, counted.unspent)
      and it.purchase == counted.purchase
      and it.balances == counted.balances
  }

  claim if shown is some(it) and index < purchases.size {
    it.purchase == purchases[index]
      and it.choice is :cheapest(_)
      and it.balances.size == club.members.size
      and every i, balance in it.balances {
        balance == season.share - shares.paid_by(purchases[..index + 1], i)
      }
  }

  // The runner-up could have been bought at its fare, and is the first of those that weren't passed
  // over.
  claim if shown is some(it) and it.choice is :cheapest(rivals) and rivals.runner_up is some(next) {
    next.outing != it.purchase.outing
      and next.is_open(club, season.share, purchases[..index])
      and not shares.is_passed_over(next.outing, club, season.share, purchases[..index])
  }

  claim every rival: Offer {
    if shown is some(it)
        and index < purchases.size
        and rival.outing != it.purchase.outing
        and rival.is_open(club, season.share, purchases[..index])
        and not shares.is_passed_over(rival.outing, club, season.share, purchases[..index]) {
      it.choice is :cheapest(rivals)
        and rivals.runner_up is some(next)
        and not rival.goes_before(next, club)
    }
  }

  if index < purchases.size {
    shares.fares_follow_from_payments(ledger_after(season, index), club, season.share)
  }
}

// A round of the shares lists just the outings that were passed over, each with its fare and a true
// reason.
pub proof fn passing_over_is_explained(
  club: Club,
  percent: Percent,
  season: Season,
  index: Size,
  shown: Round,
) {
  require identical(season, plan(club, percent, season.spends_rest))
    and round(club, season, index) == shown
  require index < season.ledger.purchases.size

  spec earlier = season.ledger.purchases[..index]
  claim shown.choice is :cheapest(rivals)
    and every it in rivals.passed_over { it.is_true(club, season.share, earlier) }
  claim every offer: Offer {
    if offer.is_open(club, season.share, earlier)
        and shares.is_passed_over(offer.outing, club, season.share, earlier) {
      shown.choice is :cheapest(rivals) and any it in rivals.passed_over {
        it.offer.outing == offer.outing and it.offer.fare <= offer.fare
      }
    }
  }

  shares.fares_follow_from_payments(ledger_after(season, index), club, season.share)
  reasons_follow_from_payments(ledger_after(season, index), club, season.share)
}

proof fn reasons_follow_from_payments(ledger: Ledger, club: Club, share: Cents) {
  require ledger.balances.size == club.members.size
  require every i, balance in ledger.balances {
    balance == share - shares.paid_by(ledger.purchases, i)
  }

  claim every it in passed_over_by(ledger, club) { it.is_true(club, share, ledger.purchases) }
  claim every outing in club.outings {
    if ledger.fare(club, outing) is some(fare) and ledger.passes_over(club, outing) {
      any it in passed_over_by(ledger, club) { it.offer == Offer { outing, fare } }
    }
  }

  spec standings = ledger.standings(club)
  prove every outing in club.outings {
    ledger.purses(club, outing) == shares.purses_after(ledger.purchases, club, share, outing)
  }

  prove every standing in standings {
    if why_passed_over(standing, standings) is some(it) {
      it.is_true(club, share, ledger.purchases)
    }
  }

  prove every standing in standings {
    if ledger.passes_over(club, standing.outing) { standing.is_passed_over(standings) }
  } by {
    prove every rival in club.outings {
      if rival.date == standing.outing.date {
        any other in standings { other.outing == rival }
      }
    }
  }

  prove every standing in standings {
    if standing.fare is some(fare) and ledger.passes_over(club, standing.outing) {
      why_passed_over(standing, standings) is some(it)
        and it.offer == Offer { outing: standing.outing, fare }
    }
  }
}

spec fn PassedOver.is_true(self, club: Club, share: Cents, earlier: [Purchase]) -> Bool {
  @offer.is_open(club, share, earlier) and club.outings.has(@rival) and match @reason {
    :left_to_vote => shares.yields_to(@offer.outing, @rival, club, earlier)
    :waited(newcomers, rival_newcomers) => shares.waits_for(
      @offer.outing, @rival, club, share, earlier,
    )
      and newcomers == shares.newcomers_after(earlier, club, @offer.outing)
      and rival_newcomers == shares.newcomers_after(earlier, club, @rival)
  }
}
