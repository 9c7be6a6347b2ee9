import ./club { max_cents }
import ./example
import ./fixtures {
  booked_lake, booked_picnic, member, outing, outvoted_strollers, peak_ridge_and_woods,
  rival_weekends, with_booked,
}

fn names(outings: [Outing]) -> List<Text> { outings.map(it => it.name) }

test "the vote alone leaves the strollers out, and equal shares take one of them" {
  walkers = outvoted_strollers()
  (by_vote, by_shares) =
    (plan(walkers, 0, spends_rest: false), plan(walkers, 100, spends_rest: false))
  expect names(by_vote.outings) == ["Ridge", "Peak"] and by_vote.cost() == 450_00
  expect by_vote.left_out(walkers).map(it => it.name) == ["Di", "Ed"]
  expect names(by_shares.outings) == ["Lake", "Ridge"] and by_shares.cost() == 330_00
  expect walkers.members.map(it => by_shares.joinable(it)) == [1, 1, 2, 1, 0]
}

test "what's left in the shares isn't handed to the vote" {
  // The 180 that's left would lift the pot of 200 enough for the ridge or the peak.
  season = plan(outvoted_strollers(), 60, spends_rest: false)
  expect season.share == 60_00 and season.pot == 200_00
  expect season.ledger.balances == [60_00, 60_00, 0, 0, 60_00]
  expect names(season.outings) == ["Lake", "Woods"] and names(season.elected) == ["Woods"]
}

test "a club with no members, no outings or no money has an empty season" {
  percent = each(0, 50, 100)
  expect plan(Club { ..outvoted_strollers(), members: [] }, percent, spends_rest: false).outings
    == []
  expect plan(Club { ..outvoted_strollers(), outings: [] }, percent, spends_rest: false).outings
    == []
  expect plan(Club { ..outvoted_strollers(), budget: 0 }, percent, spends_rest: false).outings == []
}

test "the largest budget can all go on one outing" {
  rich = Club {
    name: "Rich",
    budget: max_cents,
    outings: [outing(0, "Everest", 1, max_cents)],
    members: [member(0, "Ann", [0])],
  }

  expect plan(rich, each(0, 100), spends_rest: false).cost() == max_cents
}

test "with nothing in the shares, a free outing can't take the date of a more popular one" {
  var walkers = outvoted_strollers()
  walkers.outings[3].cost = 0
  expect names(plan(walkers, 0, spends_rest: false).outings) == ["Ridge", "Peak"]
}

// Each purchase's name, day in May and fare.
fn purchased(season: Season) -> List<(Text, Int, Int)> {
  season.ledger.purchases.map(it => (Text(it.outing.name), Int(it.outing.date.day), Int(it.fare)))
}

test "a majority can't take every weekend from strollers whose shares would pay" {
  rivals = rival_weekends(17, 400_00)
  season = plan(rivals, 100, spends_rest: false)
  expect purchased(season)
    == [("Summit", 1, 29_42), ("Stroll", 8, 30_77), ("Summit", 15, 29_42), ("Summit", 22, 29_42)]
  expect season.cost() == 1900_00 and season.left_out(rivals) == []
  expect names(plan(rivals, 0, spends_rest: false).elected) == List.filled(4, "Summit")
}

test "an outing waits only for one that its own supporters can afford" {
  var rivals = peak_ridge_and_woods()
  expect purchased(plan(rivals, 100, spends_rest: false))
    == [("Peak", 1, 20_00), ("Woods", 8, 100_00)]

  rivals.outings[2].cost = 200_01
  season = plan(rivals, 100, spends_rest: false)
  expect purchased(season) == [("Peak", 1, 20_00), ("Ridge", 8, 30_00)]
  expect season.left_out(rivals).map(it => it.name) == ["Di", "Ed"]
}

test "one member's free strolls take one weekend, and leave the rest to the other 29" {
  rivals = rival_weekends(29, 0)
  (all_shares, few_shares) =
    (plan(rivals, 100, spends_rest: false), plan(rivals, 5, spends_rest: false))
  expect purchased(all_shares)
    == [("Summit", 1, 17_25), ("Stroll", 8, 0), ("Summit", 15, 17_25), ("Summit", 22, 17_25)]
  expect purchased(few_shares) == [("Stroll", 1, 0)]
  expect names(few_shares.elected) == List.filled(3, "Summit")
  for season in [all_shares, few_shares] {
    expect season.cost() == 1500_00 and season.left_out(rivals) == []
  }
}

fn left_out_of(club: Club, season: Season) -> List<Text> {
  season.left_out(club).map(it => it.name)
}

test "a booked outing's cost comes off the budget first, and no share pays for it" {
  (unbooked, walkers) = (with_booked(booked_lake(), []), booked_lake())
  expect names(plan(unbooked, 100, spends_rest: false).outings) == ["Peak", "Ridge"]
  expect left_out_of(unbooked, plan(unbooked, 100, spends_rest: false)) == ["Di"]

  season = plan(walkers, 100, spends_rest: false)
  expect season.share == 90_00 and names(season.outings) == ["Lake", "Peak"]
  expect season.ledger.balances == [23_34, 23_33, 23_33, 90_00]
    and season.unspent(walkers) == 160_00
  expect left_out_of(walkers, season) == []
}

test "the vote and the top-ups have only what a booked outing leaves" {
  walkers = booked_lake()
  (half, topped_up) = (plan(walkers, 50, spends_rest: false), plan(walkers, 50, spends_rest: true))
  expect (half.pot, half.share) == (180_00, 45_00) and purchased(half) == []
  expect names(half.elected) == ["Ridge"] and left_out_of(walkers, half) == ["Cy"]
  expect topped_up.top_up_rounds.map(it => (Text(it.purchase.outing.name), Int(it.top_up)))
    == [("Peak", 21_67)]
  expect topped_up.balances()[3] == 66_67 and topped_up.unspent(walkers) == 10_00
  expect plan(walkers, 0, spends_rest: false).pot == 360_00
    and names(plan(walkers, 0, spends_rest: false).elected) == ["Peak", "Ridge"]
}

test "a booked outing is in the season even if nobody ticked it, or there are no members" {
  season = plan(booked_picnic(), 100, spends_rest: false)
  expect season.share == 133_33 and names(season.outings) == ["Picnic", "Peak"]
  expect season.cost() == 220_00 and left_out_of(booked_picnic(), season) == ["Cy"]
  expect names(
    plan(Club { ..booked_picnic(), members: [] }, each(0, 100), spends_rest: false).outings
  ) == ["Picnic"]
}

test "a booked outing keeps its date from a more ticked one, and may take the whole budget" {
  budget = each(500_00, 80_00)
  walkers = Club { ..with_booked(outvoted_strollers(), ["Woods"]), budget }
  season = plan(walkers, each(0, 50, 100), each(false, true))
  expect names(season.outings.filter(it => it.date.day == 8)) == ["Woods"]
  expect season.cost() <= budget
}

test "a booked outing's supporters aren't newcomers in the shares' first round" {
  var rivals = Club { ..with_booked(peak_ridge_and_woods(), ["Peak"]), budget: 600_00 }
  for at, cost in [100_00, 150_00, 160_00] { rivals.outings[at].cost = cost }
  season = plan(rivals, 100, spends_rest: false)
  expect season.share == 100_00 and purchased(season) == [("Woods", 8, 80_00)]
  expect left_out_of(rivals, season) == []
}

test "nor are they newcomers in a top-up round" {
  walkers = Club {
    name: "Four Walkers",
    budget: 500_00,
    outings: [
      outing(0, "Peak", 1, 100_00), outing(1, "Ridge", 8, 310_00), outing(2, "Lake", 15, 250_00),
    ],
    members: fixtures.vote_then_top_up().members,
  }

  season = plan(with_booked(walkers, ["Peak"]), 100, spends_rest: true)
  expect season.share == 100_00 and names(season.outings) == ["Peak", "Lake"]
  expect season.top_up_rounds.map(it => (Int(it.newcomers), Int(it.top_up), Int(it.unspent)))
    == [(1, 150_00, 150_00)]
}

test "a new member who ticks nothing knocks out an outing, unless it's booked" {
  is_booked = each(false, true)
  var ramblers = with_booked(example.ramblers(), if is_booked { ["Drovers' Road"] } else { [] })
  expect names(plan(ramblers, 100, spends_rest: false).outings).has("Drovers' Road")
  ramblers.members.push(member(30, "Newcomer", []))
  expect names(plan(ramblers, 100, spends_rest: false).outings).has("Drovers' Road") == is_booked
}
