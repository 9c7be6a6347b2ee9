// Compares `season.plan` with a slow count that passes a hat round a cent at a time.
import random
import ./club { Club, Member, Outing }
import ./fixtures
import ./outcome
import ./rounds
import ./season { Percent }
import ./shares { Purchase }

// With few dates and small sums, clashes, ties and empty shares are common.
type Day = Int where 1 <= it <= 5
type Cost = Int where 0 <= it <= 40
type Budget = Int where 0 <= it <= 150

fn small_club(budget: Budget, outings: [(Day, Cost)], ballots: [u8]) -> Club {
  Club {
    name: "Generated",
    budget,
    outings: List.filled_by(min(outings.size, 8), id => {
      fixtures.outing(id, "Outing {id}", outings[id].0, outings[id].1)
    }),
    members: List.filled_by(min(ballots.size, 9), id => {
      ticks = List.filled_by(8, bit => Size(bit)).filter(bit => (ballots[id] >> bit) & 1 == 1)
      fixtures.member(id, "Member {id}", ticks)
    }),
  }
}

// Books the outings that `marks` has a bit for, as far as the budget and their dates allow.
fn with_bookings(club: Club, marks: u8) -> Club {
  var outings: List<Outing> = club.outings
  for id, outing in club.outings {
    booked = outings.filter(it => it.is_booked)
    fits = booked.sum(it => it.cost) + outing.cost <= club.budget
    is_free = booked.all(it => it.date != outing.date)
    outings[id].is_booked = (marks >> id) & 1 == 1 and fits and is_free
  }

  Club { ..club, outings }
}

fn votes(club: Club, outing: Outing) -> Int { club.members.count(it => it.ticks.has(outing.id)) }

// The hat goes round the supporters from the last to the first, until it holds the cost.
fn pass_hat(club: Club, balances: [Int], outing: Outing) -> List<Int>? {
  var given = List.filled(balances.size, 0)
  for _ in 0..outing.cost {
    for i, member in reverse club.members {
      is_willing = member.ticks.has(outing.id) and given[i] < balances[i]
      if is_willing and given.sum() < outing.cost { given[i] += 1 }
    }
  }

  if given.sum() == outing.cost { given } else { none }
}

fn newcomers(club: Club, chosen: [Outing], outing: Outing) -> Int {
  supporters = club.members.filter(it => it.ticks.has(outing.id))
  supporters.count(member => not chosen.any(it => member.ticks.has(it.id)))
}

fn still_open(club: Club, chosen: [Outing]) -> List<Outing> {
  club.outings.filter(it => votes(club, it) > 0 and chosen.all(other => other.date != it.date))
}

// The fare is the most that anyone put in the hat.
data Hat { outing: Outing, fare: Int, given: List<Int> }
data Count { share: Int, pot: Int, hats: List<Hat>, balances: List<Int>, chosen: List<Outing> }
data Extra { newcomers: Int, top_up: Int, hat: Hat, balances: List<Int>, unspent: Int }

fn filled_hats(club: Club, balances: [Int], chosen: [Outing]) -> List<Hat> {
  still_open(club, chosen).filter_map(outing => {
    given = try pass_hat(club, balances, outing)
    some(Hat { outing, fare: given.max() else 0, given })
  })
}

fn is_passed_over(hat: Hat, filled: [Hat], club: Club, chosen: [Outing]) -> Bool {
  (outing, its_newcomers) = (hat.outing, newcomers(club, chosen, hat.outing))
  waits = filled.any(other => {
    other.outing.date == outing.date and newcomers(club, chosen, other.outing) > its_newcomers
  })

  is_outpolled = club.outings.any(
    other => other.date == outing.date and votes(club, other) > votes(club, outing)
  )
  waits or (outing.cost == 0 and its_newcomers == 0 and is_outpolled)
}

fn slow_count(club: Club, percent: Percent) -> Count {
  var chosen = club.outings.filter(it => it.is_booked), hats = List<Hat>()
  rest = club.budget - chosen.sum(it => it.cost)
  for_shares = rest * percent / 100
  var balances: List<Int> = club.members.map(_ => for_shares / club.members.size)
  share = balances.first() else 0
  while for_shares >= club.members.size {
    filled = filled_hats(club, balances, chosen)
    allowed = filled.filter(it => not is_passed_over(it, filled, club, chosen))
    hat = allowed.min_by(it => (it.fare, -votes(club, it.outing), it.outing.date)) else break
    for i, cents in hat.given { balances[i] -= cents }
    chosen.push(hat.outing)
    hats.push(hat)
  }

  pot = rest - for_shares
  var left = pot
  loop {
    fitting = still_open(club, chosen).filter(it => it.cost <= left)
    outing = fitting.min_by(it => (-votes(club, it), it.cost, it.date)) else break
    left -= outing.cost
    chosen.push(outing)
  }

  Count { share, pot, hats, balances, chosen }
}

// Everyone is given a cent at a time, until the outing's supporters can fill the hat.
fn try_top_up(club: Club, count: Count, outing: Outing, unspent: Int) -> Extra {
  var top_up = 0, balances = copy count.balances
  loop {
    if pass_hat(club, balances, outing) is some(given) {
      for i, cents in given { balances[i] -= cents }
      return Extra {
        newcomers: newcomers(club, count.chosen, outing),
        top_up,
        hat: Hat { outing, fare: given.max() else 0, given },
        balances,
        unspent: unspent - outing.cost,
      }
    }

    top_up += 1
    for edit balance in balances { balance += 1 }
  }
}

fn slow_top_ups(club: Club, edit count: Count) -> List<Extra> {
  var extras = List<Extra>()
  loop {
    unspent = club.budget - count.chosen.sum(it => it.cost)
    fitting = still_open(club, count.chosen).filter(it => it.cost <= unspent)
    extra = fitting.map(it => try_top_up(club, count, it, unspent)).min_by(it => {
      (-it.newcomers, it.top_up, it.hat.fare, -votes(club, it.hat.outing), it.hat.outing.date)
    }) else return extras

    count.balances = extra.balances
    count.chosen.push(extra.hat.outing)
    extras.push(extra)
  }
}

fn hat_of(purchase: Purchase) -> Hat {
  Hat { outing: purchase.outing, fare: purchase.fare, given: purchase.payments.map(it => Int(it)) }
}

fn real_count(club: Club, percent: Percent, spends_rest: Bool = false) -> Count {
  planned = season.plan(club, percent, spends_rest)
  Count {
    share: planned.share,
    pot: planned.pot,
    hats: planned.ledger.purchases.map(hat_of),
    balances: planned.balances().map(cents => Int(cents)),
    chosen: planned.outings,
  }
}

test "a season matches the slow count, down to each fare and payment" (
  budget: Budget,
  outings: List<(Day, Cost)>,
  ballots: List<u8>,
  percent: Percent,
) {
  generated = small_club(budget, outings, ballots)
  expect real_count(generated, percent) == slow_count(generated, percent)
}

// Generated lists tend to be short, and a short count seldom has anyone who can't pay the fare.
// Half of these clubs also have many free outings.
fn busy_club(seed: u32) -> Club {
  var dice = random.new(seed)
  lowest = [0, -30][dice.below(2)]
  outings =
    List.filled_by(8, _ => (Day(1 + dice.below(5)), Cost(max(0, lowest + dice.below(41 - lowest)))))
  small_club(Budget(60 + dice.below(91)), outings, List.filled_by(7, _ => u8(dice.below(256))))
}

test "a long count matches the slow count too" (seed: u32) {
  busy = busy_club(seed)
  for percent in [0, 15, 40, 70, 100] {
    expect real_count(busy, percent) == slow_count(busy, percent)
  }
}

fn expect_top_ups_match(club: Club, percent: Percent) {
  planned = season.plan(club, percent, spends_rest: true)
  var slow = slow_count(club, percent)
  extras = slow_top_ups(club, edit slow)
  expect real_count(club, percent, spends_rest: true) == slow
  for outing in club.outings {
    expect outcome.of(outing, club, planned).is_chosen() == slow.chosen.has(outing)
  }

  for i, extra in extras {
    round = rounds.round(club, planned, slow.hats.size + i) else panic("a top-up has no round")
    expect hat_of(round.purchase) == extra.hat
    :topped_up(its_newcomers, top_up, unspent) = round.choice else panic("it isn't a top-up round")
    expect (its_newcomers, top_up, unspent) == (extra.newcomers, extra.top_up, extra.unspent)
    expect round.balances.map(cents => Int(cents)) == extra.balances
  }

  expect extras == planned.top_up_rounds.map(it => Extra {
    newcomers: it.newcomers,
    top_up: it.top_up,
    hat: hat_of(it.purchase),
    balances: it.balances.map(cents => Int(cents)),
    unspent: it.unspent,
  })
}

test "the top-up rounds match the slow count" (
  budget: Budget,
  outings: List<(Day, Cost)>,
  ballots: List<u8>,
  percent: Percent,
) {
  expect_top_ups_match(small_club(budget, outings, ballots), percent)
}

// With few ticks each, the shares leave most of the budget, and there are several top-up rounds.
fn scattered_club(seed: u32) -> Club {
  var dice = random.new(seed)
  outings = List.filled_by(8, _ => (Day(1 + dice.below(5)), Cost(20 + dice.below(21))))
  ballots = List.filled_by(9, _ => u8(dice.below(256) & dice.below(256) & dice.below(256)))
  small_club(Budget(60 + dice.below(91)), outings, ballots)
}

test "long runs of top-up rounds match the slow count too" (seed: u32) {
  for percent in [15, 40, 70, 100] {
    expect_top_ups_match(busy_club(seed), percent)
    expect_top_ups_match(scattered_club(seed), percent)
  }
}

test "a season with bookings matches the slow count, with the switch on or off" (
  budget: Budget,
  outings: List<(Day, Cost)>,
  ballots: List<u8>,
  marks: u8,
  percent: Percent,
) {
  generated = with_bookings(small_club(budget, outings, ballots), marks)
  expect real_count(generated, percent) == slow_count(generated, percent)
  expect_top_ups_match(generated, percent)
}

test "so does a long count with one or two outings booked" (seed: u32, percent: Percent) {
  marks = (u8(1) << (seed % 8)) | (u8(1) << (seed / 8 % 8))
  for generated in [busy_club(seed), scattered_club(seed)] {
    for setting in [percent, 100] {
      expect_top_ups_match(with_bookings(generated, marks), setting)
      expect_rounds_match(with_bookings(generated, marks), setting)
    }
  }
}

// The proofs about reasons and rounds don't rule out a panic, so this asks for every one.
test "every reason and round can be given, and matches the slow count" (
  seed: u32,
  percent: Percent,
) {
  expect_rounds_match(busy_club(seed), percent)
}

fn expect_rounds_match(busy: Club, percent: Percent) {
  (planned, slow) = (season.plan(busy, percent, spends_rest: false), slow_count(busy, percent))
  for outing in busy.outings {
    expect outcome.of(outing, busy, planned).is_chosen() == slow.chosen.has(outing)
  }

  var held = List.filled(busy.members.size, slow.share)
  for index, hat in slow.hats {
    earlier = slow.chosen[..busy.outings.count(it => it.is_booked) + index]
    filled = filled_hats(busy, held, earlier)
    passed = filled.filter(it => is_passed_over(it, filled, busy, earlier))
    var short = 0
    for i, member in busy.members {
      if member.ticks.has(hat.outing.id) and held[i] < hat.fare { short += 1 }
      held[i] -= hat.given[i]
    }

    round = rounds.round(busy, planned, index) else panic("a purchase has no round")
    expect round.balances.map(cents => Int(cents)) == held
    expect round.short_supporters(busy) == short
    :cheapest(rivals) = round.choice else panic("it isn't a round of the shares")
    expect rivals.passed_over.map(it => (it.offer.outing, Int(it.offer.fare)))
      == passed.map(it => (it.outing, it.fare))
  }
}
