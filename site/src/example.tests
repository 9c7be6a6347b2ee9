import ./season

test "the vote gives the example club nothing but summits, and equal shares take everyone" {
  (by_vote, by_shares) = (
    season.plan(ramblers(), 0, spends_rest: false),
    season.plan(ramblers(), 100, spends_rest: false),
  )
  expect by_vote.outings.map(it => it.terrain) == List.filled(8, Terrain.summit)
  expect by_vote.left_out(ramblers()).size == 12
  expect by_shares.left_out(ramblers()) == []
}

test "with everything in shares, the example buys nine outings for $3,780" {
  by_shares = season.plan(ramblers(), 100, spends_rest: false)
  expect by_shares.outings.map(it => it.name) == [
    "Raven Crag", "The Sawteeth", "Mount Aldous", "Cider Orchards", "Three Sisters", "Mirror Lake",
    "Beacon Hill", "Heron Marsh", "Drovers' Road",
  ]
  expect by_shares.spent_from_shares() == 3780_00
}
