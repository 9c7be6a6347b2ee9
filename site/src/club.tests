import ./fixtures { member, outvoted_strollers }

test "an outing's support is the number of members who ticked it" {
  walkers = outvoted_strollers()
  expect walkers.outings.map(outing => walkers.support(outing)) == [3, 3, 2, 1]
}

test "the calendar is in order of date, and then of entry" {
  expect outvoted_strollers().calendar().map(outing => outing.name)
    == ["Peak", "Ridge", "Woods", "Lake"]
}

test "members are found by id" {
  walkers = outvoted_strollers()
  expect walkers.member(4)?.name == "Ed" and walkers.member(5) is none
}

test "a member's taste is the terrain that they ticked most" {
  walkers = outvoted_strollers()
  expect walkers.taste(member(9, "Climber", [0, 1, 2])) == :summit
  expect walkers.taste(member(9, "Torn", [0, 2])) == :gentle
  expect walkers.taste(member(9, "Silent", [])) is none
}

test "outings are ambiguous if their names look the same" {
  var walkers = outvoted_strollers()
  expect walkers.ambiguous_outings().size == 0
  walkers.outings[3].name = each("Ridge", " ridge ")
  expect walkers.ambiguous_outings() == Set.of([1, 3])
}
