import ./fixtures { five_walkers, member, outing }

test "nobody is added twice" {
  var walkers = five_walkers()
  expect add_member(edit walkers, member(0, "ann", [])) fails Refusal.name_taken
}

test "a club takes outings and members up to its limits" {
  var walkers = five_walkers()
  for _ in 4..max_outings { add_outing(edit walkers, outing(0, "Walk", 1, 10)) }
  for i in 5..max_members { add_member(edit walkers, member(0, "Member {i}", [])) }
  expect add_outing(edit walkers, outing(0, "Walk", 1, 10)) fails Refusal.too_many_outings
  expect add_member(edit walkers, member(0, "Last", [])) fails Refusal.too_many_members
}
