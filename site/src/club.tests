import ./fixtures { five_walkers, member }

test "an outing's support is the number of members who ticked it" {
  walkers = five_walkers()
  expect walkers.outings.map(outing => walkers.support(outing)) == [3, 3, 2, 1]
}

test "the calendar is in order of date, and then of entry" {
  expect five_walkers().calendar().map(outing => outing.name) == ["Peak", "Ridge", "Woods", "Lake"]
}

test "members are found by id" {
  walkers = five_walkers()
  expect walkers.member(4)?.name == "Ed" and walkers.member(5) is none
}

test "a member's taste is the terrain that they ticked most" {
  walkers = five_walkers()
  expect walkers.taste(member(9, "Climber", [0, 1, 2])) == :summit
  expect walkers.taste(member(9, "Torn", [0, 2])) == :gentle
  expect walkers.taste(member(9, "Silent", [])) is none
}

test "outings are ambiguous if their names look the same" {
  var walkers = five_walkers()
  expect walkers.ambiguous_outings().size == 0
  walkers.outings[3].name = each("Ridge", " ridge ")
  expect walkers.ambiguous_outings() == Set.of([1, 3])
}
