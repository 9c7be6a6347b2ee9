import ./club { max_cents }
import ./fixtures { five_walkers, member, outing, peak_ridge_and_woods, rival_weekends }

fn names(outings: [Outing]) -> List<Text> { outings.map(it => it.name) }

test "the vote alone leaves the strollers out, and equal shares take one of them" {
  walkers = five_walkers()
  (by_vote, by_shares) = (plan(walkers, 0), plan(walkers, 100))
  expect names(by_vote.outings) == ["Ridge", "Peak"] and by_vote.cost() == 450_00
  expect by_vote.left_out(walkers).map(it => it.name) == ["Di", "Ed"]
  expect names(by_shares.outings) == ["Lake", "Ridge"] and by_shares.cost() == 330_00
  expect walkers.members.map(it => by_shares.joinable(it)) == [1, 1, 2, 1, 0]
}

test "what's left in the shares isn't handed to the vote" {
  // The 180 that's left would lift the pot of 200 enough for the ridge or the peak.
  season = plan(five_walkers(), 60)
  expect season.share == 60_00 and season.pot == 200_00
  expect season.ledger.balances == [60_00, 60_00, 0, 0, 60_00]
  expect names(season.outings) == ["Lake", "Woods"] and names(season.elected) == ["Woods"]
}

test "a club with no members, no outings or no money has an empty season" {
  percent = each(0, 50, 100)
  expect plan(Club { ..five_walkers(), members: [] }, percent).outings == []
  expect plan(Club { ..five_walkers(), outings: [] }, percent).outings == []
  expect plan(Club { ..five_walkers(), budget: 0 }, percent).outings == []
}

test "the largest budget can all go on one outing" {
  rich = Club {
    name: "Rich",
    budget: max_cents,
    outings: [outing(0, "Everest", 1, max_cents)],
    members: [member(0, "Ann", [0])],
  }

  expect plan(rich, each(0, 100)).cost() == max_cents
}

test "with nothing in the shares, a free outing can't take the date of a more popular one" {
  var walkers = five_walkers()
  walkers.outings[3].cost = 0
  expect names(plan(walkers, 0).outings) == ["Ridge", "Peak"]
}

// Each purchase's name, day in May and fare.
fn purchased(season: Season) -> List<(Text, Int, Int)> {
  season.ledger.purchases.map(it => (Text(it.outing.name), Int(it.outing.date.day), Int(it.fare)))
}

test "a majority can't take every weekend from strollers whose shares would pay" {
  rivals = rival_weekends(17, 400_00)
  season = plan(rivals, 100)
  expect purchased(season)
    == [("Summit", 1, 29_42), ("Stroll", 8, 30_77), ("Summit", 15, 29_42), ("Summit", 22, 29_42)]
  expect season.cost() == 1900_00 and season.left_out(rivals) == []
  expect names(plan(rivals, 0).elected) == List.filled(4, "Summit")
}

test "an outing waits only for one that its own supporters can afford" {
  var rivals = peak_ridge_and_woods()
  expect purchased(plan(rivals, 100)) == [("Peak", 1, 20_00), ("Woods", 8, 100_00)]

  rivals.outings[2].cost = 200_01
  season = plan(rivals, 100)
  expect purchased(season) == [("Peak", 1, 20_00), ("Ridge", 8, 30_00)]
  expect season.left_out(rivals).map(it => it.name) == ["Di", "Ed"]
}

test "one member's free strolls take one weekend, and leave the rest to the other 29" {
  rivals = rival_weekends(29, 0)
  (all_shares, few_shares) = (plan(rivals, 100), plan(rivals, 5))
  expect purchased(all_shares)
    == [("Summit", 1, 17_25), ("Stroll", 8, 0), ("Summit", 15, 17_25), ("Summit", 22, 17_25)]
  expect purchased(few_shares) == [("Stroll", 1, 0)]
  expect names(few_shares.elected) == List.filled(3, "Summit")
  for season in [all_shares, few_shares] {
    expect season.cost() == 1500_00 and season.left_out(rivals) == []
  }
}
