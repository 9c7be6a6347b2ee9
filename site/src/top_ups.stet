// The top-up rounds, which spend what the shares and the vote left. Each buys the outing with the
// most newcomers, after adding to every member's balance the least that lets its supporters pay.
//
// A top-up is leave to spend, not new money. So the balances may come to more than the club has,
// and only the unspent money decides what can be bought.
import ./club { Cents, Club, Member, Outing, max_cents, max_members }
import ./fares
import ./shares { Purchase }

// One round. Every member got `top_up`, and `balances` and `unspent` are as its purchase left them.
pub data TopUpRound {
  newcomers: Size,
  top_up: Cents,
  purchase: Purchase,
  balances: List<Cents>,
  unspent: Cents,
}

// How an outing stands in one round. Its fare is the one after its top-up.
data Candidate { outing: Outing, ticks: Size, newcomers: Size, top_up: Cents, fare: Cents }

// `taken` has the booked outings and those that the shares and the vote chose, and `held` what's
// left in the shares.
pub fn spend(club: Club, taken: [Outing], held: [Cents]) -> List<TopUpRound> {
  proved require is_sound(club, taken, held)
  claim is_sound(club, taken + outings_of(result), balances_after(result, held))
  claim are_by_the_rules(result, club, taken, held)
  claim are_accounted_for(result, club, held)
  claim every outing in club.outings { not is_candidate(outing, club, taken + outings_of(result)) }

  var rounds = List<TopUpRound>(), chosen: List<Outing> = taken, balances: List<Cents> = copy held
  loop {
    // Each round takes a date that was free.
    decreases still_free(club, chosen)
    invariant chosen == taken + outings_of(rounds) and balances == balances_after(rounds, held)
    invariant is_sound(club, chosen, balances)
    invariant are_by_the_rules(rounds, club, taken, held)
    invariant are_accounted_for(rounds, club, held)

    best = neediest(club, chosen, balances) else return rounds
    round = buy(best, club, chosen, balances)
    proof buying_takes_a_date(best.outing, club, chosen)
    chosen.push(best.outing)
    balances = round.balances
    rounds.push(round)
  }
}

spec fn still_free(club: Club, chosen: [Outing]) -> Int {
  club.outings.count(outing => every other in chosen { other.date != outing.date })
}

proof fn buying_takes_a_date(outing: Outing, club: Club, chosen: [Outing]) {
  require is_candidate(outing, club, chosen)
  claim 0 <= still_free(club, chosen + [outing]) < still_free(club, chosen)
}

pub spec fn outings_of(rounds: [TopUpRound]) -> [Outing] { rounds.map(it => it.purchase.outing) }

pub spec fn balances_after(rounds: [TopUpRound], held: [Cents]) -> [Cents] {
  if rounds.last() is some(round) { round.balances } else { held }
}

// What has to be true before each round, and after the last. Balances differ only by what has been
// paid, which is why no top-up can lift one above the budget.
pub spec fn is_sound(club: Club, chosen: [Outing], balances: [Cents]) -> Bool {
  spent = chosen.sum(it => it.cost)
  spent <= club.budget
    and every outing in chosen {
      club.outings.has(outing) and (outing.is_booked or club.support(outing) > 0)
    }
    and every i, later in chosen {
      every j in 0..i { chosen[j].date != later.date }
    }
    and balances.size == club.members.size
    and every one in balances {
      every other in balances { one - other <= spent }
    }
}

// Only supporters pay, and everyone ends with what they held and all the top-ups, less what they
// paid.
pub spec fn are_accounted_for(rounds: [TopUpRound], club: Club, held: [Cents]) -> Bool {
  (every round in rounds { round.purchase.is_paid_by_supporters(club) })
    and every i, balance in balances_after(rounds, held) {
      held.get(i) is some(start)
        and balance == start + rounds.sum(it => it.top_up) - paid_by(rounds, i)
    }
}

pub spec fn paid_by(rounds: [TopUpRound], member: Int) -> Int {
  rounds.sum(round => round.purchase.payments.get(member) else 0)
}

pub spec fn are_by_the_rules(
  rounds: [TopUpRound],
  club: Club,
  taken: [Outing],
  held: [Cents],
) -> Bool {
  every turn, round in rounds {
    round.follows(club, taken + outings_of(rounds[..turn]), balances_after(rounds[..turn], held))
  }
}

// The round buys the first of the candidates. Everyone gets its top-up, and its supporters then
// split its cost.
pub spec fn TopUpRound.follows(self, club: Club, chosen: [Outing], before: [Cents]) -> Bool {
  (outing, fare, payments) = (@purchase.outing, @purchase.fare, @purchase.payments)
  winner = Candidate {
    outing,
    ticks: club.support(outing),
    newcomers: @newcomers,
    top_up: @top_up,
    fare,
  }

  winner.is_first(club, chosen, before)
    and fares.is_even_split(purses_with(@top_up, outing, club, before), fare, payments)
    and payments.size == before.size
    and @balances.size == before.size
    and every i, balance in before { @balances[i] == balance + @top_up - payments[i] }
    and @unspent == club.budget - chosen.sum(it => it.cost) - outing.cost
}

// It's ticked, its date is free, and it costs no more than is unspent.
pub spec fn is_candidate(outing: Outing, club: Club, chosen: [Outing]) -> Bool {
  club.outings.has(outing)
    and club.support(outing) > 0
    and every other in chosen { other.date != outing.date }
    and outing.cost <= club.budget - chosen.sum(it => it.cost)
}

spec fn is_newcomer(member: Member, outing: Outing, chosen: [Outing]) -> Bool {
  member.ticks.has(outing.id) and every other in chosen { not member.ticks.has(other.id) }
}

// What each member could put toward an outing after a top-up.
spec fn purses_with(top_up: Int, outing: Outing, club: Club, balances: [Cents]) -> [Int] {
  range_list(0, club.members.size).map(i => {
    if club.members.get(i) is some(member) and member.ticks.has(outing.id) {
      (balances.get(i) else 0) + top_up
    } else {
      0
    }
  })
}

// Its top-up is the least that lets its supporters cover its cost, and so is its fare after that.
spec fn Candidate.is_true_of(self, club: Club, chosen: [Outing], balances: [Cents]) -> Bool {
  purses = purses_with(@top_up, @outing, club, balances)
  is_candidate(@outing, club, chosen)
    and @ticks == club.support(@outing)
    and @newcomers == club.members.count(member => is_newcomer(member, @outing, chosen))
    and purses.sum() >= @outing.cost
    and (@top_up == 0 or purses_with(@top_up - 1, @outing, club, balances).sum() < @outing.cost)
    and fares.is_lowest_fare(purses, @outing.cost, @fare)
}

spec fn Candidate.is_first(self, club: Club, chosen: [Outing], balances: [Cents]) -> Bool {
  @is_true_of(club, chosen, balances) and every rival: Candidate {
    if rival.is_true_of(club, chosen, balances) { not rival.goes_before(self, club) }
  }
}

// More newcomers go first, then the smaller top-up, the lower fare, more ticks, the earlier date,
// and the first entered.
spec fn Candidate.goes_before(self, other: Candidate, club: Club) -> Bool {
  if @newcomers != other.newcomers { return @newcomers > other.newcomers }
  if @top_up != other.top_up { return @top_up < other.top_up }
  if @fare != other.fare { return @fare < other.fare }
  if @ticks != other.ticks { return @ticks > other.ticks }
  club.is_earlier(@outing, other.outing)
}

// The candidate to buy next.
fn neediest(club: Club, chosen: [Outing], balances: [Cents]) -> Candidate? {
  proved require is_sound(club, chosen, balances)
  claim if result is some(best) {
    best.is_first(club, chosen, balances)
  } else {
    every outing in club.outings { not is_candidate(outing, club, chosen) }
  }

  unspent = unspent_after(club, chosen)
  is_new: List<Bool> = club.members.map(member => chosen.all(it => not member.has_ticked(it)))
  var first: Candidate? = none
  for at, outing in club.outings {
    invariant if first is some(best) {
      best.is_true_of(club, chosen, balances) and club.outings[..at].has(best.outing)
    } else {
      every i in 0..at { not is_candidate(club.outings[i], club, chosen) }
    }

    invariant every rival: Candidate {
      if rival.is_true_of(club, chosen, balances) and club.outings[..at].has(rival.outing) {
        first is some(best) and not rival.goes_before(best, club)
      }
    }

    if outing.cost > unspent or chosen.any(it => it.date == outing.date) { continue }
    candidate = assess(outing, club, chosen, balances, is_new) else continue
    prove every rival: Candidate {
      if rival.is_true_of(club, chosen, balances) and rival.outing == outing { rival == candidate }
    } by {
      an_outing_stands_one_way(rival, candidate, club, chosen, balances)
    }

    if first is some(best) and candidate.rank() >= best.rank() { continue }
    first = candidate
  }

  first
}

fn unspent_after(club: Club, chosen: [Outing]) -> Cents {
  proved require chosen.sum(it => it.cost) <= club.budget
  claim result == club.budget - chosen.sum(it => it.cost)
  claim never panics

  var unspent = club.budget
  for at, outing in chosen {
    invariant unspent == club.budget - chosen[..at].sum(it => it.cost)

    unspent -= outing.cost
  }

  unspent
}

fn Candidate.rank(self) -> (Int, Int, Int, Int, Int) {
  (-@newcomers, @top_up, @fare, -@ticks, @outing.date.day_number())
}

// A larger top-up or fare never raises less, so there's just one least of each.
proof fn an_outing_stands_one_way(
  one: Candidate,
  other: Candidate,
  club: Club,
  chosen: [Outing],
  balances: [Cents],
) {
  require one.is_true_of(club, chosen, balances) and other.is_true_of(club, chosen, balances)
  require one.outing == other.outing
  claim one == other

  prove every low: Int {
    every high: Int {
      if low <= high {
        purses_with(low, one.outing, club, balances).sum()
          <= purses_with(high, one.outing, club, balances).sum()
      }
    }
  }

  spec purses = purses_with(one.top_up, one.outing, club, balances)
  prove every low: Int {
    every high: Int {
      if low <= high {
        fares.capped_sum(purses, low) <= fares.capped_sum(purses, high)
      }
    }
  }
}

// This is none if nobody ticked the outing. `is_new` says who has nothing to join so far.
fn assess(
  outing: Outing,
  club: Club,
  chosen: [Outing],
  balances: [Cents],
  is_new: [Bool],
) -> Candidate? {
  proved require balances.size == club.members.size and is_new.size == club.members.size
  proved require every i, member in club.members {
    is_new[i] == every it in chosen { not member.ticks.has(it.id) }
  }

  claim (result is none) == (club.support(outing) == 0)
  claim if result is some(found) {
    found.outing == outing
      and if is_candidate(outing, club, chosen) { found.is_true_of(club, chosen, balances) }
  }

  claim never panics

  var held = List<Cents>(), newcomers: Size = 0
  for i, member in club.members {
    invariant held.size <= i
    invariant held.size == club.members[..i].count(it => it.ticks.has(outing.id))
    invariant newcomers == club.members[..i].count(it => is_newcomer(it, outing, chosen))
    invariant every extra: Cents {
      purses_with(extra, outing, club, balances)[..i].sum() == held.sum() + extra * held.size
    }

    invariant every extra: Cents {
      every cap: Cents {
        fares.capped_sum(purses_with(extra, outing, club, balances)[..i], cap)
          == held.sum(it => min(it + extra, cap))
      }
    }

    if not member.has_ticked(outing) { continue }
    held.push(balances[i])
    if is_new[i] { newcomers += 1 }
  }

  if held.is_empty() { return none }
  prove held.size <= max_members
  top_up = Cents(max(0, outing.cost - held.sum()).ceil_div(held.size))
  prove top_up == 0 or every balance in held { balance + top_up <= outing.cost } by {
    prove every balance in held { balance <= held.sum() }
  }

  prove every balance in held { balance + top_up <= max_cents }
  topped_up = held.map(it => Cents(it + top_up))
  prove topped_up.sum() == held.sum() + top_up * held.size
  prove topped_up.sum() >= outing.cost and topped_up.size <= max_members
  prove fares.lowest_fare(topped_up, outing.cost) is not none
  fare = fares.lowest_fare(topped_up, outing.cost) else panic("a top-up covers the cost")
  Candidate { outing, ticks: held.size, newcomers, top_up, fare }
}

// A top-up lifts no supporter above the outing's cost, and the others hold at most what's been
// spent more than a supporter does.
proof fn top_up_is_within_budget(best: Candidate, club: Club, chosen: [Outing], balances: [Cents]) {
  require is_sound(club, chosen, balances) and best.is_true_of(club, chosen, balances)
  claim best.top_up == 0 or every balance in balances { balance + best.top_up <= club.budget }

  if best.top_up > 0 and club.members.find_where(it => it.ticks.has(best.outing.id)) is some(at) {
    spec purses = purses_with(best.top_up - 1, best.outing, club, balances)
    prove every purse in purses { purse >= 0 }

    // With a cent less each, the supporters together were still short.
    prove purses[at] <= purses.sum()
    prove balances[at] + best.top_up <= best.outing.cost
  }
}

fn buy(best: Candidate, club: Club, chosen: [Outing], balances: [Cents]) -> TopUpRound {
  proved require is_sound(club, chosen, balances) and best.is_first(club, chosen, balances)
  claim result.purchase.outing == best.outing and result.purchase.is_paid_by_supporters(club)
  claim result.follows(club, chosen, balances)
  claim is_sound(club, chosen + [best.outing], result.balances)
  claim never panics

  proof top_up_is_within_budget(best, club, chosen, balances)
  topped_up = balances.map(it => Cents(it + best.top_up))
  purses = shares.purses_from(topped_up, club, best.outing)
  prove purses == purses_with(best.top_up, best.outing, club, balances)
  payments = fares.split(purses, best.outing.cost, best.fare)
  TopUpRound {
    newcomers: best.newcomers,
    top_up: best.top_up,
    purchase: Purchase { outing: best.outing, fare: best.fare, payments },
    balances: shares.deducted(topped_up, payments),
    unspent: unspent_after(club, chosen) - best.outing.cost,
  }
}
