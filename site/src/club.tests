import ./fixtures { five_walkers }

test "an outing's support is the number of members who ticked it" {
  walkers = five_walkers()
  expect walkers.outings.map(outing => walkers.support(outing)) == [3, 3, 2, 1]
}

test "the calendar is in order of date, and then of entry" {
  expect five_walkers().calendar().map(outing => outing.name) == ["Peak", "Ridge", "Woods", "Lake"]
}

test "outings and members are found by id" {
  walkers = five_walkers()
  expect walkers.outing(2)?.name == "Lake" and walkers.outing(4) is none
  expect walkers.member(4)?.name == "Ed" and walkers.member(5) is none
}
