// A season: what the booked outings leave of the budget is divided between equal shares and a
// popularity vote, and each part buys outings. Top-up rounds may then spend what's left. The claims
// on `plan` are the rules that the page promises, beginning with the three in SPEC.md.
import ./club { Cents, Club, Member, Outing }
import ./shares { Ledger, Purchase }
import ./top_ups { TopUpRound }
import ./vote

part fairness, totals

// The shares go first, so that the majority can't use the vote to take a date from them. What's
// left in a share isn't handed to the vote, which would spend it on outings that its owner didn't
// tick. If the club `spends_rest`, top-up rounds come last.
pub fn plan(club: Club, percent: Percent, spends_rest: Bool) -> Season {
  // THE THREE RULES

  // 1. A member's share pays only for outings that the member ticked, and never goes below zero.
  // Every member starts with the same share, and is topped up by the same amount.
  claim every purchase in result.ledger.purchases { purchase.is_paid_by_supporters(club) }
  claim every round in result.top_up_rounds { round.purchase.is_paid_by_supporters(club) }
  claim result.ledger.balances.size == club.members.size
  claim every i, balance in result.ledger.balances {
    balance == result.share - shares.paid_by(result.ledger.purchases, i) and balance >= 0
  }

  claim result.balances().size == club.members.size
  claim every i, balance in result.balances() {
    paid = shares.paid_by(result.ledger.purchases, i) + top_ups.paid_by(result.top_up_rounds, i)
    balance == result.share + result.top_up_rounds.sum(it => it.top_up) - paid and balance >= 0
  }

  // 2. The chosen outings never cost more than the budget.
  claim result.outings.sum(outing => outing.cost) <= club.budget

  // 3. Two outings on the same date are never both chosen.
  claim every i, later in result.outings {
    every j in 0..i { result.outings[j].date != later.date }
  }

  // BOOKINGS

  // Every booked outing is in the season.
  claim every outing in club.outings { not outing.is_booked or result.outings.has(outing) }
  claim result.booked == club.outings.filter(it => it.is_booked)

  // No share, top-up or vote pays for one.
  claim every purchase in result.ledger.purchases { not purchase.outing.is_booked }
  claim every round in result.top_up_rounds { not round.purchase.outing.is_booked }
  claim every outing in result.elected { not outing.is_booked }

  // THE SLIDER

  // The shares get their part of what the booked outings leave, to within a cent each, and the vote
  // gets the rest.
  claim if club.members.size > 0 {
    result.share == club.free_budget() * percent / 100 / club.members.size
  }

  claim result.pot == club.free_budget() - club.free_budget() * percent / 100
  claim result.share * club.members.size + result.pot <= club.free_budget()

  // THE SHARES

  // Every cent of the shares is either spent or still there.
  claim result.ledger.is_sound(club, result.share)

  // Of the outings that aren't passed over, the cheapest per supporter goes first, and its
  // supporters split its cost at the fare it records.
  claim every turn, purchase in result.ledger.purchases {
    purchase.is_cheapest(club, result.share, result.ledger.purchases[..turn])
      and purchase.is_split_evenly(club, result.share, result.ledger.purchases[..turn])
  }

  // The shares go on buying for as long as they can.
  claim result.share == 0 or result.ledger.is_finished(club)

  // Nobody stays at home on a free date while they and their friends hold the money to go out.
  // That's the money in their shares, since a top-up isn't money.
  claim every outing in club.outings {
    if club.support(outing) > 0 and result.ledger.purses(club, outing).sum() >= outing.cost {
      any chosen in result.outings { chosen.date == outing.date }
    }
  }

  // THE VOTE

  // It keeps to its pot, takes the most ticked first, and passes over nothing that it could still
  // have.
  claim result.elected.sum(outing => outing.cost) <= result.pot
  claim every turn, outing in result.elected {
    vote.is_favorite(outing, club, result.pot, result.before_vote(), result.elected[..turn])
  }

  claim every outing in club.outings {
    left = result.pot - result.elected.sum(it => it.cost)
    vote.is_settled(outing, club, left, result.before_vote(), result.elected)
  }

  // TOP-UPS

  // The shares and the vote are counted without a look at the switch.
  claim result.ledger == shares.spend(club, result.share)
    and (club.members.size > 0 or result.share == 0)
  claim result.elected
    == vote.elect(club, result.pot, result.booked + result.ledger.purchases.map(it => it.outing))

  // Top-ups come only if they're asked for. They follow their rules, and go on until no ticked
  // outing on a free date costs the unspent money or less.
  claim result.spends_rest == spends_rest and (spends_rest or result.top_up_rounds.is_empty())
  claim top_ups.are_by_the_rules(
    result.top_up_rounds,
    club,
    result.before_vote() + result.elected,
    result.ledger.balances,
  )
  claim every outing in club.outings {
    unspent = club.budget - result.outings.sum(it => it.cost)
    if spends_rest and club.support(outing) > 0 and outing.cost <= unspent {
      any chosen in result.outings { chosen.date == outing.date }
    }
  }

  // THE WHOLE SEASON

  // It has just what was booked, bought, elected and topped up.
  claim result.outings
    == result.before_vote() + result.elected + top_ups.outings_of(result.top_up_rounds)

  // Only the club's own outings are chosen, and no bus leaves empty unless it's booked.
  claim every outing in result.outings {
    club.outings.has(outing) and (outing.is_booked or club.support(outing) > 0)
  }

  // The rules aren't kept by giving up.
  claim never panics
  claim terminates

  (booked, free_budget) = (club.booked(), club.free_budget())
  for_shares = free_budget * percent / 100
  share = if club.members.is_empty() { 0 } else { for_shares / club.members.size }
  pot = free_budget - for_shares

  ledger = shares.spend(club, share)
  before_vote = booked + ledger.purchases.map(purchase => purchase.outing)
  elected = vote.elect(club, pot, before_vote)
  taken = before_vote + elected
  proof shares.payments_are_within_cost(ledger, club, share)
  prove top_ups.is_sound(club, taken, ledger.balances)
  rounds = if spends_rest {
    top_ups.spend(club, taken, ledger.balances)
  } else {
    List<TopUpRound>()
  }

  outings = taken + rounds.map(round => round.purchase.outing)
  Season { booked, share, pot, ledger, elected, spends_rest, top_up_rounds: rounds, outings }
}

// How much of the free budget goes into equal shares. The vote gets the rest.
pub type Percent = Int where 0 <= it <= 100

pub data Season {
  booked: List<Outing>,
  share: Cents,    // What each member starts with.
  pot: Cents,      // What the vote may spend.
  ledger: Ledger,  // As the shares left it, before any top-up.
  elected: List<Outing>,
  spends_rest: Bool,
  top_up_rounds: List<TopUpRound>,
  // All that were chosen: booked, from shares, by the vote, and with top-ups.
  outings: List<Outing>,
}

pub spec fn Season.bought(self) -> [Outing] { @ledger.purchases.map(it => it.outing) }
pub spec fn Season.before_vote(self) -> [Outing] { @booked + @bought() }

// What each member ends with. After a top-up, these may come to more than is unspent.
pub fn Season.balances(self) -> [Cents] {
  if @top_up_rounds.last() is some(round) { round.balances } else { @ledger.balances }
}

pub fn Season.top_up_round(self, outing: Outing) -> read TopUpRound? {
  @top_up_rounds.first_where(round => round.purchase.outing.id == outing.id)
}

// Who pays what for an outing, from their shares or after a top-up.
pub fn Season.purchase(self, outing: Outing) -> read Purchase? {
  if @top_up_round(outing) is some(round) { return round.purchase }
  @ledger.purchases.first_where(purchase => purchase.outing.id == outing.id)
}

// How many of the chosen outings a member ticked.
pub fn Season.joinable(self, member: Member) -> Size {
  claim result == @outings.count(outing => member.ticks.has(outing.id))

  @outings.count(outing => member.has_ticked(outing))
}

// The members who ticked none of the chosen outings.
pub fn Season.left_out(self, club: Club) -> List<Member> {
  claim result.size
    == club.members.count(member => every outing in @outings { not member.ticks.has(outing.id) })
  claim every member in result { club.members.has(member) }
  claim every member in club.members {
    result.has(member) == (every outing in @outings { not member.ticks.has(outing.id) })
  }

  prove every member in club.members {
    (@joinable(member) == 0) == (every outing in @outings { not member.ticks.has(outing.id) })
  }

  club.members.filter(member => @joinable(member) == 0)
}

// The members who have an outing in this season and would have none in the other, in the club's
// order.
pub fn Season.newly_left_out(self, club: Club, other: Season) -> List<Member> {
  claim result == club.members.filter(member => {
    (any outing in @outings { member.ticks.has(outing.id) })
      and every outing in other.outings { not member.ticks.has(outing.id) }
  })

  club.members.filter(member => @joinable(member) > 0 and other.joinable(member) == 0)
}
