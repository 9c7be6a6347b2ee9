// The top-up rounds, which spend what the shares and the vote left. Each buys the outing with the
// most newcomers, after adding to every member's balance the least that lets its supporters pay.
//
// A top-up is leave to spend, not new money. So the balances may come to more than the club has,
// and only the unspent money decides what can be bought.
import ./club { Cents, Club, Outing }
import ./fares
import ./shares { Purchase }

// One round. Every member got `amount`, and `balances` and `unspent` are as its purchase left them.
pub data TopUp {
  newcomers: Size,
  amount: Cents,
  purchase: Purchase,
  balances: List<Cents>,
  unspent: Cents,
}

// How an outing stands in one round. Its fare is the one after its top-up.
data Candidate { outing: Outing, ticks: Size, newcomers: Size, top_up: Cents, fare: Cents }

// `booked` has the outings that the shares and the vote chose, and `held` what's left in the
// shares.
pub fn spend(club: Club, booked: [Outing], held: [Cents]) -> List<TopUp> {
  require held.size == club.members.size

  var rounds = List<TopUp>(), chosen: List<Outing> = booked, balances: List<Cents> = copy held
  loop {
    best = candidates(club, chosen, balances).min_by(it => it.rank()) else return rounds
    round = buy(best, club, chosen, balances)
    chosen.push(best.outing)
    balances = round.balances
    rounds.push(round)
  }
}

fn Candidate.rank(self) -> (Int, Int, Int, Int, Int) {
  (-@newcomers, @top_up, @fare, -@ticks, @outing.date.day_number())
}

// The ticked outings that have a free date and fit in the unspent money, in the club's order.
fn candidates(club: Club, chosen: [Outing], balances: [Cents]) -> List<Candidate> {
  unspent = club.budget - chosen.sum(it => it.cost)
  is_new: List<Bool> = club.members.map(member => chosen.all(it => not member.has_ticked(it)))
  var found = List<Candidate>()
  for outing in club.outings {
    if outing.cost > unspent or chosen.any(it => it.date == outing.date) { continue }

    var held = List<Cents>(), newcomers: Size = 0
    for i, member in club.members {
      if not member.has_ticked(outing) { continue }
      held.push(balances[i])
      if is_new[i] { newcomers += 1 }
    }

    if held.is_empty() { continue }
    top_up = Cents(max(0, outing.cost - held.sum()).ceil_div(held.size))
    fare = fares.lowest_fare(held.map(it => Cents(it + top_up)), outing.cost)
      else panic("a top-up covers the cost")
    found.push(Candidate { outing, ticks: held.size, newcomers, top_up, fare })
  }

  found
}

fn buy(best: Candidate, club: Club, chosen: [Outing], balances: [Cents]) -> TopUp {
  topped_up = shares.Ledger { purchases: [], balances: balances.map(it => Cents(it + best.top_up)) }
  payments = fares.split(topped_up.purses(club, best.outing), best.outing.cost, best.fare)
  TopUp {
    newcomers: best.newcomers,
    amount: best.top_up,
    purchase: Purchase { outing: best.outing, fare: best.fare, payments },
    balances: shares.deducted(topped_up.balances, payments),
    unspent: club.budget - chosen.sum(it => it.cost) - best.outing.cost,
  }
}
