import ./example
import ./fixtures { member, outing, peak_and_lake, rival_top_ups, vote_then_top_up }
import ./season { Season, plan }

// Each round's outing, newcomers, top-up and fare.
fn rounds_of(season: Season) -> List<(Text, Int, Int, Int)> {
  season.top_up_rounds.map(it => {
    (Text(it.purchase.outing.name), Int(it.newcomers), Int(it.top_up), Int(it.purchase.fare))
  })
}

test "everyone gets the top-up, so the balances come to more than is unspent" {
  (off, on) =
    (plan(peak_and_lake(), 100, spends_rest: false), plan(peak_and_lake(), 100, spends_rest: true))
  expect off.outings.map(it => it.name) == ["Peak"] and off.ledger.purchases[0].fare == 60_00
  expect rounds_of(off) == [] and rounds_of(on) == [("Lake", 1, 50_00, 150_00)]
  expect on.top_up_rounds[0].purchase.payments == [0, 0, 150_00]
  expect on.balances() == [90_00, 90_00, 0] and on.unspent(peak_and_lake()) == 30_00
}

test "an outing may take all that's unspent, but not a cent more" {
  exact = plan(peak_and_lake(lake_cost: 180_00), 100, spends_rest: true)
  expect rounds_of(exact) == [("Lake", 1, 80_00, 180_00)] and exact.top_up_rounds[0].unspent == 0

  too_dear = plan(peak_and_lake(lake_cost: 180_01), 100, spends_rest: true)
  expect rounds_of(too_dear) == [] and too_dear.balances() == [40_00, 40_00, 100_00]
}

test "more newcomers beat a smaller top-up, and someone who ticked nothing gets it too" {
  season = plan(rival_top_ups(woods_day: 8), 100, spends_rest: true)
  expect rounds_of(season) == [("Woods", 2, 30_00, 130_00)]
  expect season.balances()[5] == 130_00 and season.top_up_rounds[0].unspent == 190_00

  var without_woods = rival_top_ups(woods_day: 8)
  without_woods.outings.truncate(2)
  expect rounds_of(plan(without_woods, 100, spends_rest: true)) == [("Ridge", 0, 3_34, 53_34)]
}

test "a top-up is kept for later rounds, which may need none" {
  season = plan(rival_top_ups(woods_day: 15), 100, spends_rest: true)
  expect rounds_of(season) == [("Woods", 2, 30_00, 130_00), ("Ridge", 0, 0, 53_34)]
  expect season.top_up_rounds[1].purchase.payments == [53_33, 53_33, 53_34, 0, 0, 0]
  expect season.top_up_rounds[1].unspent == 30_00
}

test "those whom the vote gave an outing aren't newcomers, and their balances aren't money" {
  // Ann, Bo and Cy end with $310 each, but the peak's $280 is more than the club has left.
  season = plan(vote_then_top_up(), 50, spends_rest: true)
  expect season.ledger.purchases == [] and season.elected.map(it => it.name) == ["Ridge"]
  expect rounds_of(season) == [("Lake", 1, 235_00, 310_00)]
  expect season.balances() == [310_00, 310_00, 310_00, 0]
    and season.top_up_rounds[0].unspent == 50_00
}

test "a top-up is rounded up to a cent, and the smaller goes first" {
  walkers = Club {
    name: "Short",
    budget: 500_00,
    outings: [
      outing(0, "Tor", 1, 130_00), outing(1, "Fen", 8, 110_00), outing(2, "Cove", 15, 200_01),
    ],
    members: [
      member(0, "Ann", [0]),
      member(1, "Bo", [1]),
      member(2, "Cy", [2]),
      member(3, "Di", [2]),
      member(4, "Ed", []),
    ],
  }

  season = plan(walkers, 100, spends_rest: true)
  expect plan(walkers, 100, spends_rest: false).outings == []
  expect rounds_of(season)
    == [("Cove", 2, 1, 100_01), ("Fen", 1, 9_99, 110_00), ("Tor", 1, 20_00, 130_00)]
  expect season.top_up_rounds[0].purchase.payments == [0, 0, 100_00, 100_01, 0]
  expect season.balances() == [0, 20_00, 30_00, 29_99, 130_00] and season.unspent(walkers) == 59_99
}

test "a tie goes to the lower fare, then more ticks, the earlier date, and the first entered" {
  // Everyone has had an outing, and holds enough to need no top-up.
  had = outing(0, "Had", 30, 0)
  (first, second, winner) = each(
    (outing(1, "Loser", 1, 102), outing(2, "Lower fare", 2, 50), "Lower fare"),
    (outing(2, "Loser", 1, 50), outing(1, "More ticks", 2, 100), "More ticks"),
    (outing(2, "Loser", 2, 50), outing(3, "Earlier", 1, 50), "Earlier"),
    (outing(3, "First", 1, 50), outing(2, "Loser", 1, 50), "First"),
  )
  pair = Club {
    name: "Pair",
    budget: 200,
    outings: [had, first, second],
    members: [member(0, "Ann", [0, 1, 2, 3]), member(1, "Bo", [0, 1])],
  }

  expect spend(pair, [had], [100, 100])[0].purchase.outing.name == winner
}

test "the largest budget can all go on one member's outing" {
  rich = Club {
    name: "Rich",
    budget: club.max_cents,
    outings: [outing(0, "Everest", 1, club.max_cents)],
    members: [member(0, "Ann", [0]), member(1, "Bo", [])],
  }

  expect plan(rich, each(1, 100), spends_rest: true).balances() == [0, club.max_cents]
}

test "the example keeps its nine purchases, and adds two" {
  ramblers = example.ramblers()
  season = plan(ramblers, 100, spends_rest: true)
  expect season.ledger == plan(ramblers, 100, spends_rest: false).ledger
    and season.ledger.purchases.size == 9
  expect rounds_of(season).map(it => (it.0, it.2, it.3))
    == [("Abbey Towpath", 15_98, 95_39), ("Seven Falls", 32_55, 83_11)]
  expect season.outings.size == 11 and season.cost() == 4420_00
}

test "at 40% the example's top-ups leave nobody out, and at 0% there are none" {
  ramblers = example.ramblers()
  season = plan(ramblers, 40, spends_rest: true)
  expect rounds_of(season).map(it => (it.0, it.2))
    == [("Heron Marsh", 17_92), ("Drovers' Road", 5_80), ("Black Tor", 0)]
  expect season.cost() == 4480_00 and season.left_out(ramblers) == []
  expect plan(ramblers, 40, spends_rest: false).left_out(ramblers).size == 5
  expect plan(ramblers, 0, spends_rest: true).outings
    == plan(ramblers, 0, spends_rest: false).outings
}
