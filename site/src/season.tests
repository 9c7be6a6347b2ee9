import ./club { max_cents }
import ./fixtures { five_walkers, member, outing }

fn names(outings: [Outing]) -> List<Text> { outings.map(it => it.name) }

test "the vote alone leaves the strollers out, and equal shares leave nobody" {
  walkers = five_walkers()
  (by_vote, by_shares) = (plan(walkers, 0), plan(walkers, 100))
  expect names(by_vote.outings) == ["Ridge", "Peak"] and by_vote.cost() == 450_00
  expect by_vote.left_out(walkers).map(it => it.name) == ["Di", "Ed"]
  expect names(by_shares.outings) == ["Lake", "Woods", "Peak"] and by_shares.cost() == 440_00
  expect walkers.members.map(it => by_shares.joinable(it)) == [1, 1, 2, 1, 1]
}

test "what's left in the shares isn't handed to the vote" {
  // The 180 that's left would lift the pot of 200 enough for the ridge or the peak.
  season = plan(five_walkers(), 60)
  expect season.share == 60_00 and season.pot == 200_00
  expect season.ledger.balances == [60_00, 60_00, 0, 0, 60_00]
  expect names(season.outings) == ["Lake", "Woods"] and names(season.elected) == ["Woods"]
}

test "a club with no members, no outings or no money has an empty season" {
  percent = each(0, 50, 100)
  expect plan(Club { ..five_walkers(), members: [] }, percent).outings == []
  expect plan(Club { ..five_walkers(), outings: [] }, percent).outings == []
  expect plan(Club { ..five_walkers(), budget: 0 }, percent).outings == []
}

test "the largest budget can all go on one outing" {
  rich = Club {
    name: "Rich",
    budget: max_cents,
    outings: [outing(0, "Everest", 1, max_cents)],
    members: [member(0, "Ann", [0])],
  }

  expect plan(rich, each(0, 100)).cost() == max_cents
}

test "with nothing in the shares, a free outing can't take the date of a more popular one" {
  var walkers = five_walkers()
  walkers.outings[3].cost = 0
  expect names(plan(walkers, 0).outings) == ["Ridge", "Peak"]
}

// Thirty members, and four weekends that each offer a $500 summit and a stroll.
fn rival_weekends(climbers: Int, stroll_cost: Cents) -> Club {
  Club {
    name: "Rivals",
    budget: 4500_00,
    outings: List.filled_by(4, week => outing(week, "Summit", 1 + 7 * week, 500_00))
      + List.filled_by(4, week => outing(4 + week, "Stroll", 1 + 7 * week, stroll_cost)),
    members: List.filled_by(30, id => {
      member(id, "Member {id}", if id < climbers { [0, 1, 2, 3] } else { [4, 5, 6, 7] })
    }),
  }
}

// These two show what the method permits. Both are open questions in the README.
test "a majority takes every weekend if each has a summit that's cheaper per supporter" {
  rivals = rival_weekends(17, 400_00)
  season = plan(rivals, 100)
  expect names(season.outings) == List.filled(4, "Summit") and season.cost() == 2000_00
  expect season.left_out(rivals).size == 13
}

test "one member's free outings take their dates from everyone else" {
  rivals = rival_weekends(29, 0)
  expect plan(rivals, each(5, 100)).left_out(rivals).size == 29
}
